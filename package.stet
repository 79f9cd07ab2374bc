stet 55 sha384:26ddffcae810c9e652173bd82c143449b901fbec22662ef3d37be99e9c436ea6b13803723d2f2c6d0cbd96cded67af8a

// All that this program may access.
limits src/main.stet
  may listen on ($HOST or 127.0.0.1):($PORT or 8080)
  may connect to $DATABASE_URL

  // One file says which rows a statement can reach.
  only src/access may use server/tables
  nobody may use db.unchecked

  // Only the admin's token can't be revoked. Everyone else's routes save through src/changes.
  only src/accounts, src/teams may use verbs.Verbs.change

  // A route that took the turn itself would wait for it on a connection that other calls need.
  only src/changes may use src/access.take_turn

  // These have every team's packets, and ask for no role.
  only src/candidates, src/open_uplinks may use src/access.open_uplink_items
  only src/open_uplinks may use src/access.standing_reports_of

  // Any other module could make up a product, and so get around its methods' claims.
  only src/store may use src/product.Product.restored
