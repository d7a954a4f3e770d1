Order: queue (one message at a time, oldest first)

10.0.0.0/22 settles after 6 steps.
  Home originates it
  Careful chooses [Transit Home]
  Transit chooses [Home]
  Evil chooses [Transit Home]

10.0.1.0/24 settles after 0 steps.
  Home has no route
  Careful has no route
  Transit has no route
  Evil has no route

Then originate 10.0.1.0/24 at Evil (line 14)

10.0.1.0/24 settles after 5 steps.
  Home chooses [Transit Evil]
  Careful has no route
    rejects [Transit Evil]
      Careful import, line 7: if path has Evil then reject
  Transit chooses [Evil]
  Evil originates it

10.0.1.0/25 settles after 0 steps.
  Home has no route
  Careful has no route
  Transit has no route
  Evil has no route

Then originate 10.0.1.0/25 at Home (line 18)

10.0.1.0/25 settles after 6 steps.
  Home originates it
  Careful chooses [Transit Home]
  Transit chooses [Home]
  Evil chooses [Transit Home]

10.0.1.128/25 settles after 0 steps.
  Home has no route
  Careful has no route
  Transit has no route
  Evil has no route

Then originate 10.0.1.128/25 at Home (line 19)

10.0.1.128/25 settles after 6 steps.
  Home originates it
  Careful chooses [Transit Home]
  Transit chooses [Home]
  Evil chooses [Transit Home]

Expectations:
  Line 11 fails after line 14: always expect Careful to reach 10.0.0.0/22 at Home
    Careful to 10.0.1.0 visits Careful (10.0.0.0/22), Transit (10.0.1.0/24), Evil (10.0.1.0/24)
  Line 12 holds: expect * to reach 10.0.0.0/22 at Home
  Line 15 holds: expect Careful to reach 10.0.2.0/23 at Home via Transit
  Line 16 fails: expect Careful, Transit not to reach 10.0.0.0/22 at Evil
    Careful to 10.0.1.0 visits Careful (10.0.0.0/22), Transit (10.0.1.0/24), Evil (10.0.1.0/24)
    Transit to 10.0.1.0 visits Transit (10.0.1.0/24), Evil (10.0.1.0/24)
  Line 20 holds: expect * to reach 10.0.0.0/22 at Home
