{
  "width": 132,
  "lines": 2,
  "frames_per_letter": 2,
  "name": { "max_letters": 6, "letters": "ABCDEFGHIJKLMNOPQRSTUVWXYZabcdefghijklmnopqrstuvwxyzé" },
  "widths": {
    "il.,:;!'": 2,
    " j": 3,
    "Ifrt-\"()": 4,
    "abcdeéghknopqsuvxyz?": 5,
    "ABCDEFGHJKLNOPQRSTUVXYZ0123456789": 6,
    "MWmw…": 8
  }
}
