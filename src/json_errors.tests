fn complaint(source: Str) -> Text {
  _ = json.decode<Map<Text, List<Int>>>(source) catch e { return describe(e) }
  "none"
}

expect complaint("null") == "is null"
expect complaint(`{"JFK": null}`) == "JFK: is null"
expect complaint(`{"JFK": []} x`) == "must be JSON, but has a syntax error at byte 12"
expect complaint("\{\"JFK\": []}\n x") == "must be JSON, but has a syntax error at line 2, column 2"
