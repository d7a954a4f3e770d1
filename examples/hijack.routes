# Evil announces a /24 inside Home's /22. Both tables look healthy, and Careful even rejects the
# route, but Transit doesn't, and it carries Careful's packets. Home wins its traffic back by
# announcing the two halves of that /24.
link Transit provider of Home, Careful, Evil

network Home    { originate 10.0.0.0/22 }
network Careful { import { if path has Evil then reject } }
network Transit
network Evil

always expect Careful to reach 10.0.0.0/22 at Home
expect * to reach 10.0.0.0/22 at Home

then originate 10.0.1.0/24 at Evil
expect Careful to reach 10.0.2.0/23 at Home via Transit
expect Careful, Transit not to reach 10.0.0.0/22 at Evil

then originate 10.0.1.0/25 at Home
then originate 10.0.1.128/25 at Home
expect * to reach 10.0.0.0/22 at Home
