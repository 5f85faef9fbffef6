{
  "currency": "KES",
  "price_per_part": 0.80,
  "standard": { "single": 160, "part": 153 },
  "unicode": { "single": 70, "part": 67 },
  "one_unit": "@£$¥èéùìòÇ\nØø\rÅåΔ_ΦΓΛΩΠΨΣΘΞÆæßÉ !\"#¤%&'()*+,-./0123456789:;<=>?¡ABCDEFGHIJKLMNOPQRSTUVWXYZÄÖÑÜ§¿abcdefghijklmnopqrstuvwxyzäöñüà",
  "two_units": "\f^{}\\[~]|€"
}
