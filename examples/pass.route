# A day's run over the pass.
route Port Amal to Keshi Camp
length 64 km
radio 3 km
speed 30 km/h
silence 10 min

trucks Alpha Bravo Charlie Delta Echo Foxtrot Golf

stop 9 km room 12 Customs
stop 22 km room 3 Ford
stop 30 km room 10 Old Quarry
stop 43 km room 4 Shrine
stop 52 km room 6 Mill
stop 64 km room 40 Keshi Camp
