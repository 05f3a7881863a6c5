{"game":{"market":4242,"earlier":[
{"deal":{"seller":{"hand":[{"aspect":"origin","grade":"poor"},{"aspect":"dye","grade":"fine"},{"aspect":"knots","grade":"ruined"}],"offers":[{"price":1000,"shown":{"aspect":"origin","grade":"poor"}},{"price":1000,"shown":{"aspect":"dye","grade":"fine"}}]},"buyer":{"hand":[{"aspect":"pile","grade":"superb"},{"aspect":"fringe","grade":"plain"},{"aspect":"wool","grade":"plain"}],"offers":[{"price":490,"shown":{"aspect":"fringe","grade":"plain"}},{"price":590,"shown":{"aspect":"wool","grade":"plain"}}]},"stage":"sold"},"player":"seller","temper":{"rival":"soraya","wariness":6,"bluff":31}},
{"deal":{"seller":{"hand":[{"aspect":"origin","grade":"superb"},{"aspect":"fringe","grade":"poor"},{"aspect":"dye","grade":"fine"}],"offers":[{"price":745,"shown":{"aspect":"origin","grade":"superb"}},{"price":785,"shown":{"aspect":"dye","grade":"fine"}},{"price":795,"shown":{"aspect":"fringe","grade":"poor"}},{"price":695}]},"buyer":{"hand":[{"aspect":"knots","grade":"plain"},{"aspect":"pile","grade":"fine"},{"aspect":"wool","grade":"poor"}],"offers":[{"price":200,"shown":{"aspect":"knots","grade":"plain"}},{"price":200,"shown":{"aspect":"pile","grade":"fine"}},{"price":200,"shown":{"aspect":"wool","grade":"poor"}}]},"stage":"sold"},"player":"buyer","temper":{"rival":"soraya","wariness":7,"bluff":7}},
{"deal":{"seller":{"hand":[{"aspect":"dye","grade":"plain"},{"aspect":"pile","grade":"plain"},{"aspect":"knots","grade":"plain"}],"offers":[{"price":1000}]},"buyer":{"hand":[{"aspect":"fringe","grade":"ruined"},{"aspect":"origin","grade":"superb"},{"aspect":"wool","grade":"poor"}],"offers":[{"price":400,"shown":{"aspect":"fringe","grade":"ruined"}}]},"stage":"sold"},"player":"seller","temper":{"rival":"soraya","wariness":7,"bluff":33}},
{"deal":{"seller":{"hand":[{"aspect":"fringe","grade":"fine"},{"aspect":"dye","grade":"plain"},{"aspect":"origin","grade":"poor"}],"offers":[{"price":675,"shown":{"aspect":"fringe","grade":"fine"}},{"price":575,"shown":{"aspect":"dye","grade":"plain"}},{"price":530,"shown":{"aspect":"origin","grade":"poor"}}]},"buyer":{"hand":[{"aspect":"knots","grade":"ruined"},{"aspect":"wool","grade":"poor"},{"aspect":"pile","grade":"fine"}],"offers":[{"price":200,"shown":{"aspect":"knots","grade":"ruined"}},{"price":200,"shown":{"aspect":"wool","grade":"poor"}}]},"stage":"sold"},"player":"buyer","temper":{"rival":"soraya","wariness":6,"bluff":21}},
{"deal":{"seller":{"hand":[{"aspect":"wool","grade":"ruined"},{"aspect":"knots","grade":"plain"},{"aspect":"dye","grade":"plain"}],"offers":[]},"buyer":{"hand":[{"aspect":"pile","grade":"plain"},{"aspect":"origin","grade":"plain"},{"aspect":"fringe","grade":"fine"}],"offers":[]},"stage":"abandoned"},"player":"seller","temper":{"rival":"soraya","wariness":7,"bluff":32}},
{"deal":{"seller":{"hand":[{"aspect":"pile","grade":"plain"},{"aspect":"origin","grade":"poor"},{"aspect":"wool","grade":"poor"}],"offers":[{"price":620,"shown":{"aspect":"pile","grade":"plain"}},{"price":690,"shown":{"aspect":"origin","grade":"poor"}}]},"buyer":{"hand":[{"aspect":"dye","grade":"poor"},{"aspect":"fringe","grade":"superb"},{"aspect":"knots","grade":"superb"}],"offers":[{"price":200}]},"stage":"sold"},"player":"buyer","temper":{"rival":"soraya","wariness":8,"bluff":46}},
{"deal":{"seller":{"hand":[{"aspect":"dye","grade":"superb"},{"aspect":"origin","grade":"fine"},{"aspect":"fringe","grade":"poor"}],"offers":[{"price":1000,"shown":{"aspect":"dye","grade":"superb"}},{"price":1000,"shown":{"aspect":"origin","grade":"fine"}}]},"buyer":{"hand":[{"aspect":"wool","grade":"fine"},{"aspect":"pile","grade":"poor"},{"aspect":"knots","grade":"superb"}],"offers":[{"price":660,"shown":{"aspect":"pile","grade":"poor"}},{"price":710}]},"stage":"sold"},"player":"seller","temper":{"rival":"soraya","wariness":9,"bluff":60}}
],"current":
{"deal":{"seller":{"hand":[{"aspect":"dye","grade":"ruined"},{"aspect":"fringe","grade":"poor"},{"aspect":"origin","grade":"plain"}],"offers":[{"price":590,"shown":{"aspect":"origin","grade":"plain"}},{"price":640,"shown":{"aspect":"fringe","grade":"poor"}},{"price":695},{"price":505}]},"buyer":{"hand":[{"aspect":"pile","grade":"plain"},{"aspect":"wool","grade":"superb"},{"aspect":"knots","grade":"ruined"}],"offers":[{"price":200,"shown":{"aspect":"pile","grade":"plain"}},{"price":200,"shown":{"aspect":"wool","grade":"superb"}},{"price":200,"shown":{"aspect":"knots","grade":"ruined"}}]},"stage":"sold"},"player":"buyer","temper":{"rival":"soraya","wariness":10,"bluff":53}}
},"is_ledger_open":true}
