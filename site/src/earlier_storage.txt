friends {"shortest":{"6a3bb0b6-8104-4b93-a81b-70cc762ab8d1":{"junctions":[{"on_rim":4.822558596558595},{"on_rim":1.520996500101798}],"cuts":[{"from":0,"to":1,"left":0,"right":1,"bow":-0.3745204149341614}]}},"earlier":{"6a3bb0b6-8104-4b93-a81b-70cc762ab8d1":[{"junctions":[{"on_rim":4.825495105341706},{"on_rim":1.5694503293213191}],"cuts":[{"from":0,"to":1,"left":0,"right":1,"bow":-0.3288885571289956}]}]}}
leaf/6a3bb0b6-8104-4b93-a81b-70cc762ab8d1/8074a2e2-2cb5-4ed6-bd34-e9f9c8d61e20 {"margin":6,"sketch":{"junctions":[{"on_rim":4.8225326925059955},{"on_rim":1.5210058070586505}],"cuts":[{"from":0,"to":1,"left":0,"right":1,"bow":-0.37445688223806917}]}}
notebook {"pages":{"6a3bb0b6-8104-4b93-a81b-70cc762ab8d1":[{"junctions":[{"on_rim":4.8254951068072485},{"on_rim":1.569450331993391}],"cuts":[{"from":0,"to":1,"left":0,"right":1,"bow":-0.32888855344929396}]}]}}
rail {"entries":{"6a3bb0b6-8104-4b93-a81b-70cc762ab8d1":{"slip":{"title":"Big tee","slab_number":1,"orders":[240,240],"margin":6},"marks":{"best_known":{"junctions":[{"on_rim":4.822533695801098},{"on_rim":1.5210160751302877}],"cuts":[{"from":0,"to":1,"left":0,"right":1,"bow":-0.37443542822681664}]},"record":{"junctions":[{"on_rim":3.757164362298444},{"on_rim":0.9759334587316174}],"cuts":[{"from":0,"to":1,"left":0,"right":1,"bow":0.5317138546561742}]}}}}}
unfinished {"tea":{"junctions":[{"on_rim":4.3959814263584835},{"on_rim":1.8789151105353066}],"cuts":[{"from":0,"to":1,"left":1,"right":0,"bow":0}],"is_named_by_hand":true}}
