// Every Gentle ring for four penguins that has 12 or 16 pebbles and several colors, without
// repeats. They came from trying every such ring.
import test_tabs { BrowserTab }
import ./saves { saved_record, store_record }

// Lists them all, as if another tab had found them and this one hadn't heard.
pub fn list_every_gentle_ring_for_four(tab: BrowserTab) {
  for letters in rings.words() {
    store_record(tab, "{letters}/4/disputed", saved_record(), is_heard: false)
  }
}

const rings = """
  rrrrrrrbbrbb rrrrrrbrbbrb rrrrrbrbrrbb rrrrrbrbrbrb rrrrbrrrbrbb rrrrbbbyybyy rrrrbbbyyyby
  rrrrbbybybyy rrrrbbyybbyy rrrbrrbrrbrb rrrbrrbrbrrb rrrbrbrrrbrb rrrbrbbybyyy rrrbrbbyybyy
  rrrbrbybybyy rrrbrbyybbyy rrrbrybbybyy rrrbrybybbyy rrrbbrybybyy rrrbbryybbyy rrrbbyrbybyy
  rrrbbyrybbyy rrrbbybrybyy rrrbbybyyrby rrrbbybyyryb rrrbbyyrbbyy rrrbbyyryybb rrrbybrbyyby
  rrrbybrbyyyb rrbrrbrrbrrb rrbrrbbyybyy rrbrrbybybyy rrbrrbyybbyy rrbrrbyybyby rrbrrbyybyyb
  rrbrrybbybyy rrbrrybybbyy rrbrrybybyby rrbrbrybybyy rrbrbryybbyy rrbrbryybyby rrbrbbyrybyy
  rrbrbbybyryy rrbrbbybyyry rrbrbbyyrbyy rrbrbbyybryy rrbrbyryybby rrbrbyryybyb rrbrbybrybyy
  rrbrbybyrbyy rrbrbybybryy rrbrbybyyrby rrbrbybyyryb rrbrbyybrbyy rrbrybrybbyy rrbrybbrybyy
  rrbrybbyrbyy rrbrybbybryy rrbrybbyyrby rrbrybbyybry rrbrybyrbbyy rrbrybyrbyby rrbrybyrbyyb
  rrbrybybrbyy rrbrybybybry rrbrybyybyrb rrbryyrybbyb rrbbrryybbyy rrbbrybyrbyy rrbbrybybryy
  rrbbryybrbyy rrbbyrbyrbyy rrbbyrbyyrby rrbbyrybrbyy rrbbyyrrbbyy rrbyrbrybyby rrbybrbyryby
  rbrbrybyryby rbrbyryrbyby rbrybrybryby rbrybrybyrby rbrybyrbryby rbyrbyrbyrby rrrrrrbrbybrybyy
  rrrrrrbrbybyrbyy rrrrrrbrbybybryy rrrrrrbrbybybyry rrrrrrbrbyybrbyy rrrrrrbbrybyrbyy
  rrrrrbrrbbyrybyy rrrrrbrbrbyyrbyy rrrrrbrbrbyybryy rrrrrbrbrbyybyry rrrrrbrbbyrybyry
  rrrrrbrbybrybyry rrrrrbrbyyrbbyry rrrrbrrrbbyrybyy rrrrbrrryybyrybb rrrrbrrbrbybryyy
  rrrrbrrbrbybyryy rrrrbrrbrbybyyry rrrrbrrbrbyyrbyy rrrrbrrbrbyybryy rrrrbrrbrbyybyry
  rrrrbrrbbrybyryy rrrrbrrbbrybyyry rrrrbrrbbryyrbyy rrrrbrrbbryybryy rrrrbrrbbryybyry
  rrrrbrrbbyrbyyry rrrrbrrbbyrybyry rrrrbrrbbybryyry rrrrbrrbbybyryry rrrrbrrybrbybyry
  rrrrbrbrbybryyry rrrrbrbrbybyryry rrrrbrbryrbybyry rrrrbrbyrrbybryy rrrrbrbyrrbybyry
  rrrrbrbyrrybbyry rrrrbrbyrbrybyry rrrrbrbyryrbbyry rrrrbrbybrrybyry rrrrbrbybryrrbyy
  rrrrbrbybryrbryy rrrrbrbybryyrrby rrrrbrbybyrrbryy rrrrbrbybyryrrby rrrrbrbybyryrryb
  rrrrbrbybyryrbry rrrrbrbyyrryrybb rrrrbrbyyrryyrbb rrrrbrbyyrryybrb rrrrbryrbrbybryy
  rrrrbbrrryybrbyy rrrrbbrybyryrrby rrrrbbryyrryrybb rrrrbbyryrryrybb rrrbrrrbrbybryyy
  rrrbrrrbrbybyryy rrrbrrrbrbybyyry rrrbrrrbrbyyrbyy rrrbrrrbrbyybryy rrrbrrrbrbyybyry
  rrrbrrrbbrybyryy rrrbrrrbbrybyyry rrrbrrrbbryyrbyy rrrbrrrbbryybryy rrrbrrrbbryybyry
  rrrbrrrbbyrbyyry rrrbrrrbbyrybyry rrrbrrrbbybryyry rrrbrrrbbybyryry rrrbrrryrybbrbyy
  rrrbrrryrybbbyry rrrbrrryybrbrbyy rrrbrrbrbrbyyryy rrrbrrbrbybryyry rrrbrrbrbybyryry
  rrrbrrbrbybyyrry rrrbrrbryrbybryy rrrbrrbryrbybyry rrrbrrbrybrybyry rrrbrrbbrybyryry
  rrrbrrbbrybyyrry rrrbrrbbyrbyyrry rrrbrrbbyryryrby rrrbrryrbrbybryy rrrbrryrbrbybyry
  rrrbrbrrryrybbyy rrrbrbrrryyrbbyy rrrbrbrrryybrbyy rrrbrbrrbrbyyryy rrrbrbrrbbyryryy
  rrrbrbrrybrybyry rrrbrbrbrbyyrryy rrrbrbrbrbyyryry rrrbrbrbbryyryry rrrbrbrbbyryrryy
  rrrbrbrbyrrbyyry rrrbrbrbyrrybyry rrrbrbrbyyrryrby rrrbrbyrrbyyrrby rrrbrbyrbryyrrby
  rrrbrbybryyrrbry rrrbrbybyryrrrby rrrbrbybyryrrryb rrrbrbybyryrrbry rrrbrbyyrrrbrbyy
  rrrbrbyyrrrbbryy rrrbrbyyrrrbbyry rrrbrbyyrrryrybb rrrbrbyyrrryyrbb rrrbrbyyrrryybrb
  rrrbrbyyrbbrrryy rrrbrbyybrbrrryy rrrbryrrbrbybryy rrrbbryyrrryyrbb rrrbyrrbrbyyrrby
  rrbrrbrbyyryrryb rrbrbyrygybgygbg rrbrbyrygygbygbg rrbrbyrygygbyggb rrbrbyryggybygbg
  rrbrbybygbyggryg rrbrbybygbgygryg rrbrbybgbygyrgyg rrbrbybgbygygryg rrbrbybgybyggryg
  rrbrbybgybgygryg rrbrbybgybgygrgy rrbrbybgybgygyrg rrbrbyygbygygrgb rrbryrbbgygbgygy
  rrbryrbybgygbgyg rrbryrygybgbygbg rrbryrygybgybgbg rrbryrygybgybggb rrbryrygybgygbbg
  rrbryrygybgygbgb rrbryrygygbybgbg rrbryrygygbygbbg rrbryrygygbygbgb rrbryrygygbgybgb
  rrbryryggybgybgb rrbryrgyygbygbgb rrbryrgyygbgybgb rrbryrgygbybygbg rrbryrgygbygybbg
  rrbryrgygbygybgb rrbryrgygbgygbyb rrbryrgygybygbgb rrbryrgygybgybbg rrbryrgygybgybgb
  rrbrybrbggybgygy rrbrybbygbyggryg rrbrybbygbgygryg rrbrybbgybgygryg rrbrybbgybgygrgy
  rrbrybybgbgygryg rrbrybybgygbgrgy rrbrybygbbgygryg rrbrybygbybggryg rrbrybygbygbgrgy
  rrbrybygbygyrggb rrbrybygbygygrgb rrbrybygbgbygyrg rrbrybygbgyygrgb rrbrybygyrgygbbg
  rrbrybygyrgygbgb rrbrybygybyggrbg rrbrybygybgbgrgy rrbrybygybgygrgb rrbrybyggrygybgb
  rrbryyrgygbygbgb rrbryybgybgygrgb rrbryygbgrbgbygy rrbbrybygbgygryg rrbbrybygbgygrgy
  rrbbyrbybgygrgyg rrbbyryrgygbygbg rrbyrrbgbygbygyg rrbyrrbgbygbyggy rrbyrrbgbygbgyyg
  rrbyrrbgbygbgygy rrbyrrbgbygybgyg rrbyrrbgbgybgygy rrbyrrygybgbygbg rrbyrrygybgybgbg
  rrbyrrygybgybggb rrbyrrygybgygbbg rrbyrrygybgygbgb rrbyrrygygbygbgb rrbyrrgbgybybgyg
  rrbyrrgygbybygbg rrbyrbrbgbygygyg rrbyrbrbgbgygygy rrbyrbrbggbygygy rrbyrbrbggybygyg
  rrbyrbrbggybyggy rrbyrbrbggybgyyg rrbyrbrbggybgygy rrbyrbryygbgygbg rrbyrbrgbgbygygy
  rrbyrbrgbgybygyg rrbyrbrgbgybyggy rrbyrbrgbgybgyyg rrbyrbrgbgybgygy rrbyrbrgbgyybgyg
  rrbyrbrgbgyybggy rrbyrbrgbgygbyyg rrbyrbrgbgygbygy rrbyrbrggbybygyg rrbyrbrggbybgygy
  rrbyrbrggbyybgyg rrbyrbrggbygbyyg rrbyrbrggbygbygy rrbyrbrggybbygyg rrbyrbrggybybgyg
  rrbyrbrggybgbyyg rrbyrbrggybgbygy rrbyrbbrgbgygygy rrbyrbbrggybygyg rrbyrbbrggybgyyg
  rrbyrbbygbyggryg rrbyrbbygbgrgygy rrbyrbbygbgygryg rrbyrbbygbgygrgy rrbyrbbygyrgygbg
  rrbyrbbygybggryg rrbyrbbgybgygryg rrbyrbyrygygbgbg rrbyrbyryggybgbg rrbyrbybygbgrgyg
  rrbyrbybygygrgbg rrbyrbybgbgrgygy rrbyrbybgbgygryg rrbyrbybgbgygrgy rrbyrbybgyygrgbg
  rrbyrbybgygbgrgy rrbyrbybgygyrggb rrbyrbybgygygrgb rrbyrbybggyryggb rrbyrbyybgygrgbg
  rrbyryrgygbbygbg rrbyryrgygbybgbg rrbyryrgygbybggb rrbyryrgygbygbgb rrbyryrgygbgybbg
  rrbyryrgygbgybgb rrbyryrgygybgbgb rrbyryrggbybygbg rrbyryrggbygybgb rrbyryrggybygbgb
  rrbyrybbygbgrgyg rrbyrybbgygbgrgy rrbyrybybgbgrgyg rrbyrybybgygrgbg rrbyrybygbgbgrgy
  rrbyrybygbgygrgb rrbyrybygygbgrgb rrbyrygrygybgbgb rrbyrygrgbgbgyby rrbyrygrgbgyybgb
  rrbyrygrgbgygbby rrbyrygrgbgygbyb rrbyrygrgygbybgb rrbyrygrgygbgbyb rrbyrygbrygybgbg
  rrbyrygbrygygbgb rrbyrygybbgygrgb rrbyrygybgbrbggy rrbyrygybgbrgybg rrbyrygybgbgrybg
  rrbyrygygbrygbgb rrbyrygygbgrbygb rrbyrygygbgbrygb rrbyryggbrbybgyg rrbyryggbrbgbygy
  rrbybrrbgbygygyg rrbybrrbggybygyg rrbybrrygybgbgyg rrbybrrygybgygbg rrbybrrygygbygbg
  rrbybrryggybygbg rrbybrrgbgybygyg rrbybrrgygbybgyg rrbybrbrgbgygygy rrbybrbrggybygyg
  rrbybrbybgygrgyg rrbybrbgrgygbygy rrbybrbgbygyrgyg rrbybrbgbgygrygy rrbybryrygygbgbg
  rrbybryrgygbbgyg rrbybryrgygbygbg rrbybryrgygybgbg rrbybryrgygygbbg rrbybryrgygygbgb
  rrbybryrggbybgyg rrbybryrggybygbg rrbybyrrgbgybgyg rrbybyrrgygbygbg rrbybyrbrgbgygyg
  rrbybyrygrgygbgb rrbybygbgrgyrbgy rrbybygbgbrgryyg rrbybygyrygrgbbg rrbybygyrgrbbgyg
  rrbybgbrrygybgyg rrbybgbrrgygbygy rrbybgbrgrgygyby rrbybgybgbrgryyg rrbybgygrrbybgyg
  rrbybgygrrbgbygy rrbybgygrrygybgb rrbybgygrrgygbyb rrbybgygryrbbgyg rrbybgygrgbrbyyg
  rrbybgygrgyrybbg rrbybgygyrgrbygb rrbybgygygryrbbg rbrbrbyrygygygbg rbrbryrygybgygbg
  rbrbryrygygbygbg rbrbryrygygybgbg rbrbryrgygybygbg rbrbrybygyrgygbg rbrbyryrgygbygbg
  rbrbyryrgygybgbg rbrbyrybygbgygrg rbrbyrybygygrgbg rbrbyrybygygbgrg rbrbyrygrbygygbg
  rbrbyrygbrygygbg rbrbyrygbyrgygbg rbrbyrygybygbgrg rbrbyrygygbgrbyg rbrbyrygygbgrybg
  rbrbyrygygbgbryg rbrbyrgbygbygyrg rbrbybyrygygbgrg rbrbybygrbygygrg rbrbybygrybgygrg
  rbrbybgrygbygyrg rbrbybgbygyrgyrg rbrbybgbgygrygry rbrbybgyrgbygyrg rbryrbybgygrgbyg
  rbryrgyrbgybygbg rbryrgygbyrbygbg rbrybryrgygbygbg
  """
