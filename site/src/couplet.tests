expect ["ma", "mà", "Xuân", "ƠN"].all(it => tone_of(it) == :level)
expect ["má", "mả", "mã", "mạ", "ĐỨC", "y\u{301}"].all(it => tone_of(it) == :oblique)
expect tone_of("2027") is none and tone_of("福") is none

expect seems_reversed(["vô", "biên"], ["như", "ý"])
expect not seems_reversed(["như", "ý"], ["vô", "biên"])
expect not seems_reversed(["an"], ["khang"]) and not seems_reversed([], ["ý"])
