# Each of three networks would rather reach Home through its neighbor, as long as that neighbor goes
# straight there. No set of choices satisfies all three, so this oscillates in every order.
order turns A, B, C

link Home to A, B, C
link A to B
link B to C
link C to A

policy direct-only {
  if path is [Home] then accept
  reject
}

network Home { originate 192.0.2.0/24 }

network A {
  import { if path is [B Home] then prefer 200, accept; use direct-only }
}

network B {
  import { if path is [C Home] then prefer 200, accept; use direct-only }
}

network C {
  import { if path is [A Home] then prefer 200, accept; use direct-only }
}
