import ./helpers { date }

expect week_of(date(each("2027-03-15", "2027-03-17", "2027-03-21"))) == date("2027-03-15")
expect week_of(date("2028-01-01")) == date("2027-12-27")
expect week_of(date("2020-01-01")) == date("2019-12-30")
expect week_of(date("2099-12-31")) == date("2099-12-28")
expect week_of(date(each("2019-12-31", "2100-01-01", "0000-01-01", "9999-12-31"))) is none
