{"number":1000,"needs":["lamps","larder","roof","feast","boat","sledge","debt"],"queue":["ketil","gunnhild","thora","ulf"],"whale":"orca","cuts":{"lines":[{"top":8,"bottom":8},{"top":16,"bottom":16}]},"log":[
{"stranding":{"whale":"beluga","need":"lamps","queue":["gunnhild"]},"cuts":{"lines":[{"top":12,"bottom":12}]},"best":143},
{"stranding":{"whale":"narwhal","need":"larder","queue":["gunnhild","ketil"]},"cuts":{"lines":[{"top":8,"bottom":8},{"top":16,"bottom":16}]},"best":80}
]}
