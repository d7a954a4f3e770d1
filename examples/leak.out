Order: queue (one message at a time, oldest first)

203.0.113.0/24 settles after 13 steps.
  Cloud originates it
  Backbone chooses [Cloud] (preference 200)
      Backbone import, line 9: if from customer then prefer 200
  Metro chooses [Mill Backbone Cloud] (preference 200)
      Metro import, line 9: if from customer then prefer 200
    passes over [Backbone Cloud] for a higher preference
      Backbone export, line 13: if from self or from customer or to customer then accept
  Mill chooses [Backbone Cloud]
      Backbone export, line 13: if from self or from customer or to customer then accept
  School chooses [Metro Mill Backbone Cloud]
      Metro export, line 13: if from self or from customer or to customer then accept

  Leak: Mill passes a route from its provider Backbone to its provider Metro
    Metro admits [Mill Backbone Cloud] (preference 200)
      Mill export: no clause applies
      Metro import, line 9: if from customer then prefer 200
    for this prefix, it's on the chosen path of Metro, School
