Order: rounds (all waiting messages arrive at once)

192.0.2.0/24 oscillates: the whole state after step 1 comes back after step 3.
  Home originates it
  A keeps changing its mind
    it chooses [Home]
    it chooses [B Home] (preference 200)
      A import, line 9: if from B then prefer 200
  B keeps changing its mind
    it chooses [Home]
    it chooses [A Home] (preference 200)
      B import, line 10: if from A then prefer 200

  Waiting after step 1, and again after step 3:
    A -> Home: announce [A Home]
    A -> B: announce [A Home]
    B -> Home: announce [B Home]
    B -> A: announce [B Home]

  The cycle:
  Step 2
    A -> Home: announce [A Home], dropped as a loop
    A -> B: announce [A Home]
    B -> Home: announce [B Home], dropped as a loop
    B -> A: announce [B Home]
    A now chooses [B Home] (preference 200)
    B now chooses [A Home] (preference 200)
  Step 3
    A -> Home: announce [A B Home], dropped as a loop
    A -> B: announce [A B Home], dropped as a loop
    B -> Home: announce [B A Home], dropped as a loop
    B -> A: announce [B A Home], dropped as a loop
    A now chooses [Home]
    B now chooses [Home]
