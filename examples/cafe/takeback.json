{
  "player": ["sh", "cafe.sh"],
  "variable": ["It's {digits}:{digits}:{digits}"]
}
