# Mill buys from two providers, and its export program forgets one of them. Metro prefers any
# customer's route, so its traffic for Cloud, and its other customer's, goes through the mill.
link Cloud customer of Backbone
link Backbone peer of Metro
link Mill customer of Backbone, Metro
link School customer of Metro

policy customers-first {
  if from customer then prefer 200
}

policy no-free-rides {
  if from self or from customer or to customer then accept
  reject
}

network Cloud    { originate 203.0.113.0/24 }
network Backbone { import { use customers-first }; export { use no-free-rides } }
network Metro    { import { use customers-first }; export { use no-free-rides } }
network Mill     { export { if from Metro then reject } }
network School
