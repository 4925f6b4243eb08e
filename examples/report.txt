NYC to LON on 2027-03-10, back LON to NYC on 2027-03-17, in USD
  640.00 USD; out 7h00m, nonstop; back 19h30m, 1 stop  #13 Acme R3
    out JFK 18:30 -> LHR 06:30+1
      7h00m BA112 JFK 18:30 -> LHR 06:30+1
    stay 6d 13h30m
    back LHR 20:00 -> JFK 11:30+1
      1h20m EI151 LHR 20:00 -> DUB 21:20
      10h40m overnight wait at DUB
      7h30m EI105 DUB 08:00+1 -> JFK 11:30+1

  820.00 USD; out 7h00m, nonstop; back 8h00m, nonstop  #10 Acme R1
    out JFK 18:30 -> LHR 06:30+1
      7h00m BA112 JFK 18:30 -> LHR 06:30+1
    stay 6d 4h30m
    back LHR 11:00 -> JFK 15:00
      8h00m BA117 LHR 11:00 -> JFK 15:00
    also 850.00 from #11 Skyway S1

DUB to DXB on 2027-03-13, in USD
  610.00 USD, 13h10m, 1 stop  DUB 07:30 -> DXB 00:40+1  #8 Skyway S9
    1h30m EI154 DUB 07:30 -> LHR 09:00
    4h35m wait, with an airport change from LHR to LGW
    7h05m EK16 LGW 13:35 -> DXB 00:40+1

NYC to LON on 2027-03-13, in USD
  365.00 USD, 15h55m, 1 stop  JFK 11:00 -> LHR 07:55+1  #3 Acme A2
    6h00m EI104 JFK 11:00 -> DUB 22:00
    8h30m overnight wait at DUB
    1h25m EI152 DUB 06:30+1 -> LHR 07:55+1

  498.50 USD, 7h00m, nonstop  JFK 18:30 -> LHR 06:30+1  #2 Skyway S7
    7h00m BA112 JFK 18:30 -> LHR 06:30+1
    also 520.00 from #1 Acme A1

TYO to HNL on 2027-03-13, in USD
  730.00 USD, 7h00m, nonstop  HND 00:30 -> HNL 12:30-1  #9 Acme A4
    7h00m JL74 HND 00:30 -> HNL 12:30-1

Removed
  #1 Acme A1: #2 has the same flights for 498.50 instead of 520.00 USD
  #4 Acme A3: #2 (498.50 USD, 7h00m, nonstop) beats it (540.00 USD, 7h15m, nonstop)
  #5 Skyway S8: the connection at DUB has 0h30m, and needs 0h45m
  #6 Cheapo C1: "2027-03-13 22:00 XYZ" doesn't match the zone at JFK, which is then -05:00 EST
  #7 Cheapo C2: "2027-03-14 02:30" never happens at JFK, whose clocks skip it
  #11 Skyway S1: #10 has the same flights for 820.00 instead of 850.00 USD
  #12 Acme R2: #10 (820.00 USD; out 7h00m, nonstop; back 8h00m, nonstop) beats it (900.00 USD; out 7h00m, nonstop; back 8h15m, nonstop)
  #14 Cheapo C3: the stay has 2h30m, and needs 3h00m

14 offers: 6 kept, 4 invalid, 2 merged, 2 beaten
