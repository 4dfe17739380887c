// The kitten's first winter, which runs from October to March.

pub const winter_days = 182

// A count of the days that have passed, so day 0 is October 1, and the last is the first of spring.
pub type Day = Int where 0 <= it <= winter_days

pub table Month | label: Str | start: Day | end: Day {
  october       | "October"  | 0          | 31
  november      | "November" | 31         | 61
  december      | "December" | 61         | 92
  january       | "January"  | 92         | 123
  february      | "February" | 123        | 151
  march         | "March"    | 151        | 182
}

pub fn month_of(day: Day) -> Month? {
  claim every month: Month { (result == month) == (month.start <= day < month.end) }

  Month.all.first_where(month => day < month.end)
}

pub fn date_of(day: Day) -> Text {
  month = month_of(day) else return "April 1"
  "{month.label} {day - month.start + 1}"
}

expect date_of(0) == "October 1"
expect date_of(91) == "December 31"
expect date_of(151) == "March 1"
expect date_of(winter_days) == "April 1"
