{"number":1000,"needs":["roof","lamps","larder","feast","boat","sledge","debt"],"queue":["gunnhild","ketil","thora","ulf"],"whale":"narwhal","cuts":{"lines":[{"top":8,"bottom":8},{"top":16,"bottom":16}]},"log":[
{"stranding":{"whale":"beluga","need":"roof","queue":["gunnhild"]},"cuts":{"lines":[{"top":12,"bottom":12}]},"best":95}
],"is_choosing":true}
