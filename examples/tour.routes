# Shop has two providers, and would like its traffic to come through Fiber.
order queue

link Shop customer of Fiber, Radio
link Core provider of Fiber, Radio, Bank
link Fiber peer of Radio

policy earn-money {
  if from customer then prefer 200
  if tagged backup then prefer 50, untag backup
}

policy no-free-rides {
  if from self or from customer or to customer then accept
  reject
}

network Shop {
  originate 192.0.2.0/24
  export {
    if to Radio then tag backup, prepend 2
    use no-free-rides
  }
}

network Fiber { import { use earn-money }; export { use no-free-rides } }
network Radio { import { use earn-money }; export { use no-free-rides } }
network Core  { import { use earn-money }; export { use no-free-rides } }

network Bank {
  import { if path has Radio or length > 3 then reject }
}
