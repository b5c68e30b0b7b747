ьYbћзЁ'‘Z\h2Е1cЪк}y=4C!±kZ!±лЗx$