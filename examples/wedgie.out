Order: queue (one message at a time, oldest first)

192.0.2.0/24 settles after 8 steps.
  Shop originates it
  Main chooses [Shop] (preference 200)
      Shop export, line 13: if from self or from customer or to customer then accept
      Main import, line 8: if from customer then prefer 200
    passes over [Transit Backup Shop] for a higher preference
      Transit export, line 13: if from self or from customer or to customer then accept
  Backup chooses [Shop] (preference 50)
      Shop export, line 19: if to Backup then tag last-resort
      Shop export, line 13: if from self or from customer or to customer then accept
      Backup import, line 8: if from customer then prefer 200
      Backup import, line 9: if tagged last-resort then prefer 50, untag last-resort
  Transit chooses [Backup Shop] (preference 200)
      Backup export, line 13: if from self or from customer or to customer then accept
      Transit import, line 8: if from customer then prefer 200
    passes over [Main Shop] for a higher preference
      Main export, line 13: if from self or from customer or to customer then accept

Then cut Shop to Backup (line 26)

192.0.2.0/24 settles after 5 steps.
  Shop originates it
  Main chooses [Shop] (preference 200)
      Shop export, line 13: if from self or from customer or to customer then accept
      Main import, line 8: if from customer then prefer 200
  Backup chooses [Transit Main Shop]
      Transit export, line 13: if from self or from customer or to customer then accept
  Transit chooses [Main Shop]
      Main export, line 13: if from self or from customer or to customer then accept

Then restore Shop to Backup (line 27)

192.0.2.0/24 settles after 2 steps.
  Shop originates it
  Main chooses [Shop] (preference 200)
      Shop export, line 13: if from self or from customer or to customer then accept
      Main import, line 8: if from customer then prefer 200
  Backup chooses [Transit Main Shop]
      Transit export, line 13: if from self or from customer or to customer then accept
    passes over [Shop] (preference 50) for a higher preference
      Shop export, line 19: if to Backup then tag last-resort
      Shop export, line 13: if from self or from customer or to customer then accept
      Backup import, line 8: if from customer then prefer 200
      Backup import, line 9: if tagged last-resort then prefer 50, untag last-resort
  Transit chooses [Main Shop]
      Main export, line 13: if from self or from customer or to customer then accept

Then cut Shop to Main (line 28)

192.0.2.0/24 settles after 8 steps.
  Shop originates it
  Main chooses [Transit Backup Shop]
      Transit export, line 13: if from self or from customer or to customer then accept
  Backup chooses [Shop] (preference 50)
      Shop export, line 19: if to Backup then tag last-resort
      Shop export, line 13: if from self or from customer or to customer then accept
      Backup import, line 8: if from customer then prefer 200
      Backup import, line 9: if tagged last-resort then prefer 50, untag last-resort
  Transit chooses [Backup Shop] (preference 200)
      Backup export, line 13: if from self or from customer or to customer then accept
      Transit import, line 8: if from customer then prefer 200

Then restore Shop to Main (line 29)

192.0.2.0/24 settles after 3 steps.
  Shop originates it
  Main chooses [Shop] (preference 200)
      Shop export, line 13: if from self or from customer or to customer then accept
      Main import, line 8: if from customer then prefer 200
    passes over [Transit Backup Shop] for a higher preference
      Transit export, line 13: if from self or from customer or to customer then accept
  Backup chooses [Shop] (preference 50)
      Shop export, line 19: if to Backup then tag last-resort
      Shop export, line 13: if from self or from customer or to customer then accept
      Backup import, line 8: if from customer then prefer 200
      Backup import, line 9: if tagged last-resort then prefer 50, untag last-resort
  Transit chooses [Backup Shop] (preference 200)
      Backup export, line 13: if from self or from customer or to customer then accept
      Transit import, line 8: if from customer then prefer 200
    passes over [Main Shop] for a higher preference
      Main export, line 13: if from self or from customer or to customer then accept
