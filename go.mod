module flightfilter

go 1.22
