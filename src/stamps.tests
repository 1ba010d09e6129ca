fn read(line: Str, order: DateOrder) -> Text {
  (stamp, rest) = split(line) else return "no stamp"
  minute = stamp.minute(order) else return "no such date"
  "{time.format(Moment.from_seconds(minute * 60))[..16]} {rest}"
}

test read {
  "31/12/2020, 23:59 - Ann: hi", :day_first         => "2020-12-31T23:59 Ann: hi"
  "31/12/2020, 23:59 - Ann: hi", :month_first       => "no such date"
  "3/4/21, 9:05 - x", :day_first                    => "2021-04-03T09:05 x"
  "3/4/21, 9:05 - x", :month_first                  => "2021-03-04T09:05 x"
  "[31.12.20, 23:59:58] x", :day_first              => "2020-12-31T23:59 x"
  "\u{200e}[12/31/20, 11:59:07\u{202f}PM] x", :month_first => "2020-12-31T23:59 x"
  "1/2/21, 12:00 AM - x", :month_first              => "2021-01-02T00:00 x"
  "1/2/21, 12:30 p.m. - x", :month_first            => "2021-01-02T12:30 x"
  "2021-03-04 09.05 - x", :day_first                => "2021-03-04T09:05 x"
  "29/02/2021, 10:00 - x", :day_first               => "no such date"
  "01/01/9999, 10:00 - x", :day_first               => "no such date"
  "1/2/21, 13:00 PM - x", :day_first                => "no stamp"
  "1/2/21, 24:00 - x", :day_first                   => "no stamp"
  "1/2.21, 10:00 - x", :day_first                   => "no stamp"
  "[1/2/21, 10:00 - x", :day_first                  => "no stamp"
  "1/2/99999999999999999999, 10:00 - x", :day_first => "no stamp"
  "", :day_first                                    => "no stamp"
}
