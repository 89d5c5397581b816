import ../rules/ring { FlockSize }

pub view FlockButtons(chosen: FlockSize, on.choose: FlockSize) {
  <div class="segmented" role="group" aria-label="Penguins">
    for size in 2..=4 {
      <button aria-label="{size} penguins" aria-pressed={chosen == size} on.click={on.choose(size)}>
        "{size}"
      </button>
    }
  </div>
}
