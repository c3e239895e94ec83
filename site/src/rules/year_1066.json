{"number":1066,"needs":["sledge","roof","larder","feast","boat","lamps","debt"],"queue":["ketil","hrafn","orm","thora"],"whale":"blue","cuts":{"lines":[{"top":1,"bottom":11},{"top":2,"bottom":14},{"top":10,"bottom":15},{"top":14,"bottom":19}]},"log":[
{"stranding":{"whale":"beluga","need":"sledge","queue":["ketil"]},"cuts":{"lines":[{"top":17,"bottom":1}]},"best":121},
{"stranding":{"whale":"narwhal","need":"roof","queue":["ketil","orm"]},"cuts":{"lines":[{"top":8,"bottom":8},{"top":16,"bottom":16}]},"best":86},
{"stranding":{"whale":"orca","need":"larder","queue":["orm","ketil"]},"cuts":{"lines":[{"top":10,"bottom":3},{"top":23,"bottom":7}]},"best":141},
{"stranding":{"whale":"right","need":"feast","queue":["orm","ketil","hrafn"]},"cuts":{"lines":[{"top":6,"bottom":6},{"top":12,"bottom":12},{"top":18,"bottom":18}]},"best":92},
{"stranding":{"whale":"humpback","need":"boat","queue":["ketil","hrafn","orm"]},"cuts":{"lines":[{"top":8,"bottom":7},{"top":9,"bottom":14},{"top":14,"bottom":16}]},"best":70},
{"stranding":{"whale":"sperm","need":"lamps","queue":["ketil","hrafn","orm","thora"]},"cuts":{"lines":[{"top":4,"bottom":4},{"top":8,"bottom":8},{"top":12,"bottom":12},{"top":16,"bottom":16}]},"best":95},
{"stranding":{"whale":"blue","need":"debt","queue":["ketil","hrafn","orm","thora"]},"cuts":{"lines":[{"top":1,"bottom":11},{"top":2,"bottom":14},{"top":10,"bottom":15},{"top":14,"bottom":19}]},"best":63}
]}
