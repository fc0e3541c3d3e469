fn spring_after(day: Str) -> Text { "{next_spring(Date.parse(day) else panic("that's a date"))}" }

expect spring_after("2026-12-31") == "2027-03-20"
expect spring_after("2027-03-19") == "2027-03-20"
expect spring_after("2027-03-20") == "2028-03-20"
