route Depot to Clinic
length 40 km
radio 3 km
trucks Alpha Bravo
stop 20 km room 2 Spring
stop 40 km room 10 Clinic
