test,#4811,#4815,#4820,#4822,#4829,#4833,#4840,#4846
api/auth.test.ts,31,29,33,30,32,30,31,34
api/catalog.test.ts,44,47,43,45,49,44,46,45
api/coupons.test.ts,18,17,19,18,18,20,17,19
api/inventory.test.ts,37,39,36,41,38,37,40,38
api/orders.test.ts,58,61,57,63,59,60,62,58
api/shipping-rates.test.ts,21,24,96,22,26,23,21,58
api/webhooks.test.ts,26,25,28,26,27,25,29,26
db/migrate-up.test.ts,34,35,33,36,34,35,37,34
db/backfill.test.ts,52,55,51,58,54,53,56,55
db/migrate-down.test.ts,23,22,24,23,25,22,23,24
e2e/account.spec.ts,48,52,47,50,55,49,51,48
e2e/admin.spec.ts,66,63,70,65,68,64,69,67
e2e/browse.spec.ts,41,44,40,43,42,45,41,43
e2e/cart.spec.ts,36,38,35,39,37,36,40,37
e2e/checkout.spec.ts,62,66,59,171,64,61,68,63
e2e/refund.spec.ts,29,31,28,33,30,29,32,30
e2e/login.spec.ts,22,21,24,22,23,25,21,22
e2e/reviews.spec.ts,,,,33,35,31,34,36
e2e/uploads.spec.ts,27,31,29,26,30,148,28,33
search/facets.test.ts,32,30,34,31,33,32,35,31
search/ranking.test.ts,54,57,52,56,55,58,53,56
search/reindex.test.ts,43,71,40,46,42,44,66,41
search/synonyms.test.ts,15,16,14,15,17,15,16,15
unit/currency.test.ts,9,9,10,9,8,9,10,9
unit/dates.test.ts,7,6,7,7,8,7,6,7
unit/emails.test.ts,19,20,18,21,19,20,19,22
unit/images.test.ts,46,44,48,45,47,49,44,46
unit/invoices.test.ts,38,40,37,39,41,38,39,40
unit/permissions.test.ts,14,13,15,14,14,16,13,14
unit/pricing.test.ts,25,24,26,27,25,24,26,25
unit/reports.test.ts,57,60,55,59,58,61,56,59
unit/routing.test.ts,11,12,11,10,12,11,13,11
unit/tax.test.ts,28,27,30,29,28,31,27,29
unit/validation.test.ts,16,17,15,16,18,16,17,16
