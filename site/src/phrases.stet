// Words that visitors often ask for at Tết, each with a traditional couplet that suits it.
pub table Phrase | word: Str | meaning: Str       | first: Str                          | second: Str {
  fortune        | "Phúc"    | "Good fortune"     | "Xuân an khang đức tài như ý"       | "Niên thịnh vượng phúc thọ vô biên"
  prosperity     | "Lộc"     | "Prosperity"       | "Đa lộc đa tài đa phú quý"          | "Đắc thời đắc lợi đắc nhân tâm"
  long_life      | "Thọ"     | "Long life"        | "Phúc như Đông Hải"                 | "Thọ tỷ Nam Sơn"
  peace          | "Bình An" | "Peace"            | "Tân niên hạnh phúc bình an đến"    | "Xuân nhật vinh hoa phú quý lai"
  devotion       | "Hiếu"    | "Love for parents" | "Ơn cha dưỡng dục dường non Thái"   | "Nghĩa mẹ sinh thành tựa biển Đông"
  virtue         | "Đức"     | "Virtue"           | "Tổ tông công đức thiên niên thịnh" | "Tử hiếu tôn hiền vạn đại vinh"
  patience       | "Nhẫn"    | "Patience"         | "Nhẫn một chút sóng yên gió lặng"   | "Lùi một bước biển rộng trời cao"
  learning       | "Học"     | "Learning"         | "Tiên học lễ"                       | "Hậu học văn"
  spring         | "Xuân"    | "Spring"           | "Tết đến gia đình vui sum họp"      | "Xuân về con cháu hưởng bình an"
}
