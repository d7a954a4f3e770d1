Order: turns (each network in turn reads all its messages: A, B, C, Home)

192.0.2.0/24 oscillates: the whole state after step 6 comes back after step 22.
  Home originates it
  A keeps changing its mind
    it chooses [B Home] (preference 200)
      A import, line 18: if path is [B Home] then prefer 200, accept
    it chooses [Home]
      A import, line 11: if path is [Home] then accept
  B keeps changing its mind
    it chooses [Home]
      B import, line 11: if path is [Home] then accept
    it chooses [C Home] (preference 200)
      B import, line 22: if path is [C Home] then prefer 200, accept
  C keeps changing its mind
    it chooses [A Home] (preference 200)
      C import, line 26: if path is [A Home] then prefer 200, accept
    it chooses [Home]
      C import, line 11: if path is [Home] then accept

  Waiting after step 6, and again after step 22:
    A -> Home: announce [A B Home]
    A -> C: announce [A B Home]

  The cycle:
  Step 7
    A -> C: announce [A B Home], rejected by line 12
    C now chooses [Home]
  Step 8
    A -> Home: announce [A B Home], dropped as a loop
    C -> Home: announce [C Home], dropped as a loop
  Step 9
    C -> A: announce [C Home], rejected by line 12
  Step 10
    C -> B: announce [C Home]
    B now chooses [C Home] (preference 200)
  Step 11
    B -> C: announce [B C Home], dropped as a loop
  Step 12
    B -> Home: announce [B C Home], dropped as a loop
  Step 13
    B -> A: announce [B C Home], rejected by line 12
    A now chooses [Home]
  Step 14
    A -> B: announce [A Home], rejected by line 12
  Step 15
    A -> C: announce [A Home]
    C now chooses [A Home] (preference 200)
  Step 16
    A -> Home: announce [A Home], dropped as a loop
    C -> Home: announce [C A Home], dropped as a loop
  Step 17
    C -> A: announce [C A Home], dropped as a loop
  Step 18
    C -> B: announce [C A Home], rejected by line 12
    B now chooses [Home]
  Step 19
    B -> C: announce [B Home], rejected by line 12
  Step 20
    B -> Home: announce [B Home], dropped as a loop
  Step 21
    B -> A: announce [B Home]
    A now chooses [B Home] (preference 200)
  Step 22
    A -> B: announce [A B Home], dropped as a loop
