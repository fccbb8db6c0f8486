stet 55 sha384:26ddffcae810c9e652173bd82c143449b901fbec22662ef3d37be99e9c436ea6b13803723d2f2c6d0cbd96cded67af8a

// All that this program may access. If its code needs more, stet check says what to add.
limits src/main.stet
  may read $1
  may edit $1/rerouted
  may run nothing
  // It takes pick times on trust, and needn't end at the destination. A new pick has to use `book`.
  only src/rebooking may use src/plan.Plan.extend
  // It takes the routes on trust. In a run, only a cancellation records one.
  only src/restoring may use src/plan.Plan.restore_lost_routes
  // It joins even booked bags. In a run, only waiting ones can be joined.
  only src/regrouping may use src/plan.Plan.merge
