# The "wedgie" of RFC 4264. Shop asks Backup to use their link only as a last resort. After the main
# link has failed and come back, everything is as it was, and yet the traffic stays on the backup.
link Shop customer of Main, Backup
link Backup customer of Transit
link Transit peer of Main

policy provider-in {
  if from customer then prefer 200
  if tagged last-resort then prefer 50, untag last-resort
}

policy no-free-rides {
  if from self or from customer or to customer then accept
  reject
}

network Shop {
  originate 192.0.2.0/24
  export { if to Backup then tag last-resort; use no-free-rides }
}

network Main    { import { use provider-in }; export { use no-free-rides } }
network Backup  { import { use provider-in }; export { use no-free-rides } }
network Transit { import { use provider-in }; export { use no-free-rides } }

then cut Shop to Backup     # Bring the backup link up last, as its operators would.
then restore Shop to Backup
then cut Shop to Main
then restore Shop to Main
