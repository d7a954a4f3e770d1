Order: queue (one message at a time, oldest first)

192.0.2.0/24 settles after 12 steps.
  Shop originates it
  Fiber chooses [Shop] (preference 200)
      Shop export, line 14: if from self or from customer or to customer then accept
      Fiber import, line 9: if from customer then prefer 200
  Radio chooses [Fiber Shop]
      Fiber export, line 14: if from self or from customer or to customer then accept
    passes over [Shop] (preference 50, length 3) for a higher preference
      Shop export, line 21: if to Radio then tag backup, prepend 2
      Shop export, line 14: if from self or from customer or to customer then accept
      Radio import, line 9: if from customer then prefer 200
      Radio import, line 10: if tagged backup then prefer 50, untag backup
    passes over [Core Fiber Shop] for a shorter path
      Core export, line 14: if from self or from customer or to customer then accept
  Core chooses [Fiber Shop] (preference 200)
      Fiber export, line 14: if from self or from customer or to customer then accept
      Core import, line 9: if from customer then prefer 200
    isn't offered [Radio Fiber Shop]
      Radio export, line 15: reject
  Bank chooses [Core Fiber Shop]
      Core export, line 14: if from self or from customer or to customer then accept
