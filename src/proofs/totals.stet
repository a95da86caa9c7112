// Why each step of `next_total` keeps a total true to the rain.
part of totals
