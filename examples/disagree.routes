# A and B would each rather reach Home through the other. There are two stable answers, and which
# one you get depends on who hears first. In rounds neither does, and they never agree.
order rounds

link Home to A, B
link A to B

network Home { originate 192.0.2.0/24 }
network A { import { if from B then prefer 200 } }
network B { import { if from A then prefer 200 } }
