{"workload":{"blocks":[[0,{"name":"Name","kind":"field","rows":1,"example":"Dana Okafor","stamp":0}],[1,{"name":"Account","kind":"field","rows":1,"example":"4417-2290","stamp":0}],[2,{"name":"Address","kind":"field","rows":2,"example":"18 Alder Court, Dayton","stamp":0}],[3,{"name":"Email","kind":"field","rows":1,"example":"dana@example.com","stamp":0}],[4,{"name":"Phone","kind":"field","rows":1,"example":"555-0142","stamp":0}],[5,{"name":"Marketing consent","kind":"field","rows":1,"example":"Email only","stamp":0}],[6,{"name":"Contact history","kind":"notes","rows":7,"example":"Jan 4: Asked about a late fee.\nDec 19: Slow in the evenings. Router restarted.\nNov 2: Moved to paperless bills.\nAug 30: Renewed for two years.","stamp":0}],[7,{"name":"Security question","kind":"field","rows":1,"example":"First pet","stamp":0}],[8,{"name":"Current plan","kind":"field","rows":1,"example":"Fiber 300","stamp":0}],[9,{"name":"Recent invoices","kind":"notes","rows":4,"example":"January: $64.00, unpaid\nDecember: $59.00, paid\nNovember: $59.00, paid","stamp":0}],[10,{"name":"Balance","kind":"field","rows":1,"example":"$64.00","stamp":0}],[11,{"name":"Card on file","kind":"field","rows":1,"example":"•••• 4242","stamp":0}],[12,{"name":"Line status","kind":"field","rows":1,"example":"Dropping","stamp":0}],[13,{"name":"Local outages","kind":"field","rows":2,"example":"None reported","stamp":0}],[14,{"name":"Offers","kind":"notes","rows":3,"example":"Fiber 1000 for $10 more a month.","stamp":0}],[15,{"name":"Greeting script","kind":"notes","rows":3,"example":"Thanks for calling. Who am I speaking to?","stamp":0}],[16,{"name":"Call notes","kind":"notes","rows":4,"example":"Type what was agreed…","stamp":0}],[17,{"name":"Transfer call","kind":"button","rows":1,"example":"","stamp":0}],[18,{"name":"Change plan","kind":"button","rows":1,"example":"","stamp":0}],[19,{"name":"Issue credit","kind":"button","rows":1,"example":"","stamp":0}],[20,{"name":"Take payment","kind":"button","rows":1,"example":"","stamp":0}],[21,{"name":"Wrap up","kind":"button","rows":1,"example":"","stamp":0}],[22,{"name":"Restart router","kind":"button","rows":1,"example":"","stamp":0}],[23,{"name":"Book engineer","kind":"button","rows":1,"example":"","stamp":0}]],"calls":[{"id":1,"name":"Pay a bill","per_day":46,"steps":[0,7,10,11,20,16,21]},{"id":2,"name":"Internet is down","per_day":31,"steps":[0,7,12,13,22,16,21]},{"id":3,"name":"Dispute a charge","per_day":14,"steps":[1,7,9,6,19,16,21]},{"id":4,"name":"Upgrade the plan","per_day":9,"steps":[0,7,8,14,18,3,21]},{"id":5,"name":"Moving house","per_day":5,"steps":[0,7,2,23,4,16,21]}],"desktop":"svga","costs":{"tab_change":1200,"row_scrolled":200,"thousand_pixels":1500}},"layouts":[{"name":"Today’s screen","layout":{"frame":"split_right","splits":{"left":54,"right":67,"top":47},"tabs":[{"id":1,"name":"Customer","pane":0},{"id":2,"name":"Billing","pane":0},{"id":3,"name":"Service","pane":0},{"id":4,"name":"Notes","pane":1},{"id":5,"name":"Actions","pane":2},{"id":6,"name":"Repairs","pane":2}],"placements":[{"block":0,"tab":1},{"block":1,"tab":1},{"block":2,"tab":1},{"block":3,"tab":1},{"block":4,"tab":1},{"block":5,"tab":1},{"block":6,"tab":1},{"block":7,"tab":1},{"block":8,"tab":1},{"block":9,"tab":2},{"block":10,"tab":2},{"block":11,"tab":2},{"block":12,"tab":3},{"block":13,"tab":3},{"block":14,"tab":3},{"block":15,"tab":4},{"block":16,"tab":4},{"block":17,"tab":5},{"block":18,"tab":5},{"block":19,"tab":5},{"block":20,"tab":5},{"block":21,"tab":5},{"block":22,"tab":6},{"block":23,"tab":6}]}},{"name":"Two long lists","layout":{"frame":"two_columns","splits":{"left":50,"right":67,"top":50},"tabs":[{"id":1,"name":"Details","pane":0},{"id":2,"name":"Actions","pane":1}],"placements":[{"block":0,"tab":1},{"block":1,"tab":1},{"block":2,"tab":1},{"block":3,"tab":1},{"block":4,"tab":1},{"block":5,"tab":1},{"block":6,"tab":1},{"block":7,"tab":1},{"block":8,"tab":1},{"block":9,"tab":1},{"block":10,"tab":1},{"block":11,"tab":1},{"block":12,"tab":1},{"block":13,"tab":1},{"block":14,"tab":1},{"block":15,"tab":2},{"block":16,"tab":2},{"block":17,"tab":2},{"block":18,"tab":2},{"block":19,"tab":2},{"block":20,"tab":2},{"block":21,"tab":2},{"block":22,"tab":2},{"block":23,"tab":2}]}}],"current":0}
