{"hour":184,"silver":184,"demands":[{"glut":74741,"bought":705460},{"glut":421529,"bought":827486},{"glut":723941,"bought":881753}],"land":{"works":[[56,"pond"],[107,"pond"],[184,"pond"],[263,"pond"],[239,"palms"],[85,"palms"],[302,"palms"],[162,"ice_house"],[298,"ice_house"]],"roads":[{"from":56,"to":82},{"from":82,"to":109},{"from":109,"to":135},{"from":135,"to":162},{"from":107,"to":133},{"from":133,"to":134},{"from":134,"to":135},{"from":184,"to":185},{"from":185,"to":186},{"from":186,"to":187},{"from":162,"to":187},{"from":187,"to":213},{"from":213,"to":239},{"from":239,"to":266},{"from":266,"to":292},{"from":292,"to":319},{"from":319,"to":320},{"from":263,"to":264},{"from":238,"to":264},{"from":238,"to":239}]},"verges":{"water":[[{"from":56,"to":57},64307],[{"from":107,"to":107},209761],[{"from":184,"to":184},191199],[{"from":263,"to":263},216357],[{"from":57,"to":58},108637],[{"from":58,"to":59},46410],[{"from":184,"to":185},38175],[{"from":107,"to":133},22001],[{"from":185,"to":186},16549],[{"from":263,"to":264},16348],[{"from":59,"to":60},10496],[{"from":133,"to":134},11890],[{"from":186,"to":187},10922],[{"from":238,"to":264},11397],[{"from":134,"to":135},10585],[{"from":187,"to":213},24214],[{"from":238,"to":239},10343],[{"from":60,"to":61},9716],[{"from":135,"to":162},6689],[{"from":213,"to":239},22784],[{"from":239,"to":266},20333],[{"from":162,"to":162},97083],[{"from":266,"to":292},18932],[{"from":61,"to":62},9087],[{"from":292,"to":319},19372],[{"from":319,"to":320},30979],[{"from":62,"to":63},26010],[{"from":63,"to":89},44173],[{"from":89,"to":90},52458],[{"from":162,"to":187},21968],[{"from":90,"to":91},26745],[{"from":91,"to":92},14683],[{"from":92,"to":93},14166],[{"from":68,"to":93},23181],[{"from":56,"to":56},116422],[{"from":56,"to":82},2792],[{"from":82,"to":109},1926],[{"from":109,"to":135},1752],[{"from":59,"to":85},4749],[{"from":320,"to":320},176459],[{"from":85,"to":85},99394],[{"from":320,"to":346},66458],[{"from":85,"to":86},19749],[{"from":346,"to":347},23560],[{"from":86,"to":87},11144],[{"from":136,"to":162},4812],[{"from":322,"to":347},19515],[{"from":135,"to":136},8969],[{"from":87,"to":88},9636],[{"from":111,"to":136},12104],[{"from":322,"to":323},17070],[{"from":88,"to":89},10193],[{"from":85,"to":111},24576],[{"from":297,"to":323},65231],[{"from":297,"to":298},155966],[{"from":90,"to":90},36401],[{"from":298,"to":299},89702],[{"from":299,"to":300},15721],[{"from":300,"to":301},12690],[{"from":301,"to":302},10778],[{"from":302,"to":303},23583],[{"from":303,"to":304},54657],[{"from":304,"to":305},48189],[{"from":305,"to":306},12249],[{"from":281,"to":306},11349],[{"from":255,"to":281},11384],[{"from":230,"to":255},17427],[{"from":68,"to":68},12569],[{"from":68,"to":94},2170]]},"ledger":{"sheets":[0,0,0,0,0,0,0,0,0,0,0,0,0,0,0,0,0,0,0,0,0,0,0,0,0,0,0,0,0,0,0,0,0,0,0,0,0,0,0,0,0,0,0,0,0,0,0,0,0,0,0,0,0,0,0,0,0,0,0,0,0,0,0,0,0,0,0,0,0,0,0,0,0,0,0,0,0,0,0,0,0,0,0,0,0,0,0,0,0,0,0,0,0,0,0,0,0,0,0,0,0,0,0,0,0,0,0,0,0,0,0,0,0,0,0,0,0,0,0,0,0,0,0,0,0,0,0,0,0,0,0,0,0,0,0,0,0,0,0,0,0,0,0,0,0,0,0,0,0,0,0,0,0,0,0,0,0,0,0,0,0,0,0,0,0,0,0,0,0,0,0,0,0,0,0,0,0,0,0,0,0,0,0,0,0,0,0,0,0,0,0,0,0,0,0,0,0,0,0,0,0,0,0,0,0,0,0,0,0,0,0,0,0,0,0,0,0,0,0,0,0,0,0,0,0,0,0,0,0,0,0,0,0,0,0,0,0,0,0,0,0,0,0,0,0,0,0,0,0,0,0,0,0,0,0,0,0,0,0,0,0,0,0,0,0,0,0,0,0,0,0,0,0,0,0,0,0,0,0,0,0,0,0,0,0,0,0,0,0,0,0,0,0,0,0,0,0,0,0,0,0,0,0,0,0,0,0,0,0,0,0,0,0,0,0,0,0,0,0,0,0,0,0,0,0,0,0,0,0,0,0,0,0,0,0,0,0,0,0,0,0,0,0,0,0,0,0,0,0,0,0,0,0,0,0,0,0,0,0,0,0,0,0,0,0,0,0,0,0,0,0,0,0,0,0,0,0,0,0,0,0,0,0,0,0,0,0,0,0,0],"caravans":[{"id":19,"ice":56834,"camels":2,"journey":{"market":"city","cell":304,"decided_at":182,"decided_for":60244,"choice":{"plan":{"legs":[{"cell":305,"stage":"walking","cover":"shade","heat":43},{"cell":305,"stage":"walking","cover":"shade","heat":38},{"cell":305,"stage":"walking","cover":"open","heat":52},{"cell":305,"stage":"reaching","cover":"open","heat":29},{"cell":306,"stage":"walking","cover":"open","heat":13},{"cell":306,"stage":"walking","cover":"open","heat":12},{"cell":306,"stage":"walking","cover":"open","heat":11},{"cell":306,"stage":"reaching","cover":"open","heat":11},{"cell":281,"stage":"walking","cover":"open","heat":10},{"cell":281,"stage":"walking","cover":"open","heat":10},{"cell":281,"stage":"walking","cover":"open","heat":8},{"cell":281,"stage":"reaching","cover":"open","heat":8},{"cell":255,"stage":"walking","cover":"open","heat":7},{"cell":255,"stage":"walking","cover":"open","heat":7},{"cell":255,"stage":"walking","cover":"open","heat":7},{"cell":255,"stage":"reaching","cover":"open","heat":7},{"cell":230,"stage":"walking","cover":"open","heat":7},{"cell":230,"stage":"walking","cover":"open","heat":22},{"cell":230,"stage":"reaching","cover":"shade","heat":19}]},"arriving":47452,"if_leaving":47452},"hours_done":2}},{"id":21,"ice":92662,"camels":2,"journey":{"market":"city","cell":68,"decided_at":183,"decided_for":94839,"choice":{"plan":{"legs":[{"cell":94,"stage":"walking","cover":"shade","heat":38},{"cell":94,"stage":"walking","cover":"open","heat":52},{"cell":94,"stage":"reaching","cover":"open","heat":29},{"cell":95,"stage":"walking","cover":"open","heat":13},{"cell":95,"stage":"walking","cover":"open","heat":12},{"cell":95,"stage":"walking","cover":"open","heat":11},{"cell":95,"stage":"reaching","cover":"open","heat":11},{"cell":96,"stage":"walking","cover":"open","heat":10},{"cell":96,"stage":"walking","cover":"open","heat":10},{"cell":96,"stage":"walking","cover":"open","heat":8},{"cell":96,"stage":"reaching","cover":"open","heat":8},{"cell":97,"stage":"walking","cover":"open","heat":7},{"cell":97,"stage":"walking","cover":"open","heat":7},{"cell":97,"stage":"walking","cover":"open","heat":7},{"cell":97,"stage":"reaching","cover":"open","heat":7},{"cell":124,"stage":"walking","cover":"open","heat":7},{"cell":124,"stage":"walking","cover":"open","heat":22},{"cell":124,"stage":"walking","cover":"shade","heat":19},{"cell":124,"stage":"reaching","cover":"shade","heat":25},{"cell":124,"stage":"resting","cover":"shade","heat":32},{"cell":124,"stage":"resting","cover":"shade","heat":36},{"cell":124,"stage":"resting","cover":"shade","heat":39},{"cell":124,"stage":"resting","cover":"shade","heat":39},{"cell":150,"stage":"walking","cover":"shade","heat":37},{"cell":150,"stage":"walking","cover":"shade","heat":33},{"cell":150,"stage":"walking","cover":"open","heat":46},{"cell":150,"stage":"reaching","cover":"open","heat":25},{"cell":177,"stage":"walking","cover":"open","heat":11},{"cell":177,"stage":"walking","cover":"open","heat":10},{"cell":177,"stage":"walking","cover":"open","heat":9},{"cell":177,"stage":"reaching","cover":"open","heat":9},{"cell":202,"stage":"walking","cover":"open","heat":8},{"cell":202,"stage":"walking","cover":"open","heat":8},{"cell":202,"stage":"walking","cover":"open","heat":10},{"cell":202,"stage":"reaching","cover":"open","heat":10},{"cell":229,"stage":"walking","cover":"open","heat":9},{"cell":229,"stage":"walking","cover":"open","heat":9},{"cell":229,"stage":"walking","cover":"open","heat":9},{"cell":229,"stage":"reaching","cover":"open","heat":9},{"cell":230,"stage":"walking","cover":"open","heat":9},{"cell":230,"stage":"walking","cover":"open","heat":25},{"cell":230,"stage":"reaching","cover":"shade","heat":21}]},"arriving":57645,"if_leaving":57645},"hours_done":1}},{"id":22,"ice":109340,"camels":2,"journey":{"market":"qaleh","cell":90,"decided_at":184,"decided_for":109340,"choice":{"plan":{"legs":[{"cell":91,"stage":"walking","cover":"shade","heat":29},{"cell":91,"stage":"walking","cover":"shade","heat":20},{"cell":91,"stage":"walking","cover":"open","heat":13},{"cell":91,"stage":"reaching","cover":"open","heat":12},{"cell":92,"stage":"walking","cover":"open","heat":11},{"cell":92,"stage":"walking","cover":"open","heat":11},{"cell":92,"stage":"walking","cover":"open","heat":10},{"cell":92,"stage":"reaching","cover":"open","heat":10},{"cell":93,"stage":"walking","cover":"open","heat":8},{"cell":93,"stage":"walking","cover":"open","heat":8},{"cell":93,"stage":"walking","cover":"open","heat":7},{"cell":93,"stage":"reaching","cover":"open","heat":7},{"cell":68,"stage":"walking","cover":"open","heat":7},{"cell":68,"stage":"walking","cover":"open","heat":7},{"cell":68,"stage":"reaching","cover":"shade","heat":7}]},"arriving":99069,"if_leaving":99069},"hours_done":0}},{"id":23,"ice":199880,"camels":4,"journey":{"market":"city","cell":298,"decided_at":182,"decided_for":215949,"choice":{"plan":{"legs":[{"cell":299,"stage":"walking","cover":"open","heat":90},{"cell":299,"stage":"walking","cover":"open","heat":74},{"cell":299,"stage":"walking","cover":"open","heat":52},{"cell":299,"stage":"reaching","cover":"open","heat":29},{"cell":300,"stage":"walking","cover":"open","heat":13},{"cell":300,"stage":"walking","cover":"open","heat":12},{"cell":300,"stage":"walking","cover":"open","heat":11},{"cell":300,"stage":"reaching","cover":"open","heat":11},{"cell":301,"stage":"walking","cover":"open","heat":10},{"cell":301,"stage":"walking","cover":"open","heat":10},{"cell":301,"stage":"walking","cover":"open","heat":8},{"cell":301,"stage":"reaching","cover":"open","heat":8},{"cell":302,"stage":"walking","cover":"open","heat":7},{"cell":302,"stage":"walking","cover":"open","heat":7},{"cell":302,"stage":"walking","cover":"shade","heat":7},{"cell":302,"stage":"reaching","cover":"shade","heat":7},{"cell":303,"stage":"walking","cover":"shade","heat":7},{"cell":303,"stage":"walking","cover":"shade","heat":11},{"cell":303,"stage":"walking","cover":"shade","heat":19},{"cell":303,"stage":"reaching","cover":"shade","heat":25},{"cell":304,"stage":"walking","cover":"shade","heat":32},{"cell":304,"stage":"walking","cover":"shade","heat":36},{"cell":304,"stage":"walking","cover":"shade","heat":39},{"cell":304,"stage":"reaching","cover":"shade","heat":39},{"cell":305,"stage":"walking","cover":"shade","heat":37},{"cell":305,"stage":"walking","cover":"shade","heat":33},{"cell":305,"stage":"walking","cover":"open","heat":46},{"cell":305,"stage":"reaching","cover":"open","heat":25},{"cell":306,"stage":"walking","cover":"open","heat":11},{"cell":306,"stage":"walking","cover":"open","heat":10},{"cell":306,"stage":"walking","cover":"open","heat":9},{"cell":306,"stage":"reaching","cover":"open","heat":9},{"cell":281,"stage":"walking","cover":"open","heat":8},{"cell":281,"stage":"walking","cover":"open","heat":8},{"cell":281,"stage":"walking","cover":"open","heat":10},{"cell":281,"stage":"reaching","cover":"open","heat":10},{"cell":255,"stage":"walking","cover":"open","heat":9},{"cell":255,"stage":"walking","cover":"open","heat":9},{"cell":255,"stage":"walking","cover":"open","heat":9},{"cell":255,"stage":"reaching","cover":"open","heat":9},{"cell":230,"stage":"walking","cover":"open","heat":9},{"cell":230,"stage":"walking","cover":"open","heat":25},{"cell":230,"stage":"reaching","cover":"shade","heat":21}]},"arriving":139164,"if_leaving":139164},"hours_done":2}},{"id":25,"ice":181476,"camels":3,"journey":{"market":"city","cell":89,"decided_at":183,"decided_for":184906,"choice":{"plan":{"legs":[{"cell":90,"stage":"walking","cover":"shade","heat":38},{"cell":90,"stage":"walking","cover":"shade","heat":29},{"cell":90,"stage":"walking","cover":"shade","heat":20},{"cell":90,"stage":"reaching","cover":"shade","heat":13},{"cell":91,"stage":"walking","cover":"shade","heat":12},{"cell":91,"stage":"walking","cover":"shade","heat":11},{"cell":91,"stage":"walking","cover":"open","heat":11},{"cell":91,"stage":"reaching","cover":"open","heat":10},{"cell":92,"stage":"walking","cover":"open","heat":10},{"cell":92,"stage":"walking","cover":"open","heat":8},{"cell":92,"stage":"walking","cover":"open","heat":8},{"cell":92,"stage":"reaching","cover":"open","heat":7},{"cell":93,"stage":"walking","cover":"open","heat":7},{"cell":93,"stage":"walking","cover":"open","heat":7},{"cell":93,"stage":"walking","cover":"open","heat":7},{"cell":93,"stage":"reaching","cover":"open","heat":7},{"cell":68,"stage":"walking","cover":"open","heat":22},{"cell":68,"stage":"walking","cover":"open","heat":44},{"cell":68,"stage":"reaching","cover":"shade","heat":25},{"cell":68,"stage":"resting","cover":"shade","heat":32},{"cell":68,"stage":"resting","cover":"shade","heat":36},{"cell":68,"stage":"resting","cover":"shade","heat":39},{"cell":68,"stage":"resting","cover":"shade","heat":39},{"cell":68,"stage":"resting","cover":"shade","heat":37},{"cell":94,"stage":"walking","cover":"shade","heat":33},{"cell":94,"stage":"walking","cover":"open","heat":46},{"cell":94,"stage":"reaching","cover":"open","heat":25},{"cell":95,"stage":"walking","cover":"open","heat":11},{"cell":95,"stage":"walking","cover":"open","heat":10},{"cell":95,"stage":"walking","cover":"open","heat":9},{"cell":95,"stage":"reaching","cover":"open","heat":9},{"cell":96,"stage":"walking","cover":"open","heat":8},{"cell":96,"stage":"walking","cover":"open","heat":8},{"cell":96,"stage":"walking","cover":"open","heat":10},{"cell":96,"stage":"reaching","cover":"open","heat":10},{"cell":97,"stage":"walking","cover":"open","heat":9},{"cell":97,"stage":"walking","cover":"open","heat":9},{"cell":97,"stage":"walking","cover":"open","heat":9},{"cell":97,"stage":"reaching","cover":"open","heat":9},{"cell":124,"stage":"walking","cover":"open","heat":9},{"cell":124,"stage":"walking","cover":"open","heat":25},{"cell":124,"stage":"walking","cover":"shade","heat":21},{"cell":124,"stage":"reaching","cover":"shade","heat":29},{"cell":124,"stage":"resting","cover":"shade","heat":36},{"cell":124,"stage":"resting","cover":"shade","heat":41},{"cell":124,"stage":"resting","cover":"shade","heat":45},{"cell":150,"stage":"walking","cover":"shade","heat":45},{"cell":150,"stage":"walking","cover":"shade","heat":43},{"cell":150,"stage":"walking","cover":"open","heat":74},{"cell":150,"stage":"reaching","cover":"open","heat":52},{"cell":177,"stage":"walking","cover":"open","heat":29},{"cell":177,"stage":"walking","cover":"open","heat":13},{"cell":177,"stage":"walking","cover":"open","heat":12},{"cell":177,"stage":"reaching","cover":"open","heat":11},{"cell":202,"stage":"walking","cover":"open","heat":11},{"cell":202,"stage":"walking","cover":"open","heat":10},{"cell":202,"stage":"walking","cover":"open","heat":10},{"cell":202,"stage":"reaching","cover":"open","heat":13},{"cell":229,"stage":"walking","cover":"open","heat":13},{"cell":229,"stage":"walking","cover":"open","heat":11},{"cell":229,"stage":"walking","cover":"open","heat":11},{"cell":229,"stage":"reaching","cover":"open","heat":11},{"cell":230,"stage":"walking","cover":"open","heat":11},{"cell":230,"stage":"walking","cover":"open","heat":11},{"cell":230,"stage":"reaching","cover":"shade","heat":17}]},"arriving":89228,"if_leaving":89228},"hours_done":1}},{"id":26,"ice":211917,"camels":3,"journey":{"market":"qaleh","cell":85,"decided_at":184,"decided_for":211917,"choice":{"plan":{"legs":[{"cell":86,"stage":"walking","cover":"shade","heat":29},{"cell":86,"stage":"walking","cover":"shade","heat":20},{"cell":86,"stage":"walking","cover":"open","heat":13},{"cell":86,"stage":"reaching","cover":"open","heat":12},{"cell":87,"stage":"walking","cover":"open","heat":11},{"cell":87,"stage":"walking","cover":"open","heat":11},{"cell":87,"stage":"walking","cover":"open","heat":10},{"cell":87,"stage":"reaching","cover":"open","heat":10},{"cell":88,"stage":"walking","cover":"open","heat":8},{"cell":88,"stage":"walking","cover":"open","heat":8},{"cell":88,"stage":"walking","cover":"open","heat":7},{"cell":88,"stage":"reaching","cover":"open","heat":7},{"cell":89,"stage":"walking","cover":"open","heat":7},{"cell":89,"stage":"walking","cover":"open","heat":7},{"cell":89,"stage":"walking","cover":"shade","heat":7},{"cell":89,"stage":"reaching","cover":"shade","heat":11},{"cell":90,"stage":"walking","cover":"shade","heat":19},{"cell":90,"stage":"walking","cover":"shade","heat":25},{"cell":90,"stage":"walking","cover":"shade","heat":32},{"cell":90,"stage":"reaching","cover":"shade","heat":36},{"cell":90,"stage":"resting","cover":"shade","heat":39},{"cell":90,"stage":"resting","cover":"shade","heat":39},{"cell":90,"stage":"resting","cover":"shade","heat":37},{"cell":91,"stage":"walking","cover":"shade","heat":33},{"cell":91,"stage":"walking","cover":"shade","heat":25},{"cell":91,"stage":"walking","cover":"open","heat":25},{"cell":91,"stage":"reaching","cover":"open","heat":11},{"cell":92,"stage":"walking","cover":"open","heat":10},{"cell":92,"stage":"walking","cover":"open","heat":9},{"cell":92,"stage":"walking","cover":"open","heat":9},{"cell":92,"stage":"reaching","cover":"open","heat":8},{"cell":93,"stage":"walking","cover":"open","heat":8},{"cell":93,"stage":"walking","cover":"open","heat":10},{"cell":93,"stage":"walking","cover":"open","heat":10},{"cell":93,"stage":"reaching","cover":"open","heat":9},{"cell":68,"stage":"walking","cover":"open","heat":9},{"cell":68,"stage":"walking","cover":"open","heat":9},{"cell":68,"stage":"reaching","cover":"shade","heat":9}]},"arriving":157795,"if_leaving":157795},"hours_done":0}},{"id":27,"ice":434875,"camels":6,"journey":{"market":"city","cell":320,"decided_at":183,"decided_for":440996,"choice":{"plan":{"legs":[{"cell":346,"stage":"walking","cover":"shade","heat":38},{"cell":346,"stage":"walking","cover":"open","heat":52},{"cell":346,"stage":"reaching","cover":"open","heat":29},{"cell":347,"stage":"walking","cover":"open","heat":13},{"cell":347,"stage":"walking","cover":"open","heat":12},{"cell":347,"stage":"walking","cover":"open","heat":11},{"cell":347,"stage":"reaching","cover":"open","heat":11},{"cell":322,"stage":"walking","cover":"open","heat":10},{"cell":322,"stage":"walking","cover":"open","heat":10},{"cell":322,"stage":"walking","cover":"open","heat":8},{"cell":322,"stage":"reaching","cover":"open","heat":8},{"cell":323,"stage":"walking","cover":"open","heat":7},{"cell":323,"stage":"walking","cover":"open","heat":7},{"cell":323,"stage":"walking","cover":"open","heat":7},{"cell":323,"stage":"reaching","cover":"open","heat":7},{"cell":297,"stage":"walking","cover":"open","heat":7},{"cell":297,"stage":"walking","cover":"open","heat":22},{"cell":297,"stage":"walking","cover":"open","heat":44},{"cell":297,"stage":"reaching","cover":"open","heat":62},{"cell":298,"stage":"walking","cover":"open","heat":77},{"cell":298,"stage":"walking","cover":"open","heat":86},{"cell":298,"stage":"walking","cover":"open","heat":90},{"cell":298,"stage":"reaching","cover":"open","heat":89},{"cell":299,"stage":"walking","cover":"open","heat":81},{"cell":299,"stage":"walking","cover":"open","heat":67},{"cell":299,"stage":"walking","cover":"open","heat":46},{"cell":299,"stage":"reaching","cover":"open","heat":25},{"cell":300,"stage":"walking","cover":"open","heat":11},{"cell":300,"stage":"walking","cover":"open","heat":10},{"cell":300,"stage":"walking","cover":"open","heat":9},{"cell":300,"stage":"reaching","cover":"open","heat":9},{"cell":301,"stage":"walking","cover":"open","heat":8},{"cell":301,"stage":"walking","cover":"open","heat":8},{"cell":301,"stage":"walking","cover":"open","heat":10},{"cell":301,"stage":"reaching","cover":"open","heat":10},{"cell":302,"stage":"walking","cover":"open","heat":9},{"cell":302,"stage":"walking","cover":"open","heat":9},{"cell":302,"stage":"walking","cover":"shade","heat":9},{"cell":302,"stage":"reaching","cover":"shade","heat":9},{"cell":303,"stage":"walking","cover":"shade","heat":9},{"cell":303,"stage":"walking","cover":"shade","heat":13},{"cell":303,"stage":"walking","cover":"shade","heat":21},{"cell":303,"stage":"reaching","cover":"shade","heat":29},{"cell":304,"stage":"walking","cover":"shade","heat":36},{"cell":304,"stage":"walking","cover":"shade","heat":41},{"cell":304,"stage":"walking","cover":"shade","heat":45},{"cell":304,"stage":"reaching","cover":"shade","heat":45},{"cell":305,"stage":"walking","cover":"shade","heat":43},{"cell":305,"stage":"walking","cover":"shade","heat":38},{"cell":305,"stage":"walking","cover":"open","heat":52},{"cell":305,"stage":"reaching","cover":"open","heat":29},{"cell":306,"stage":"walking","cover":"open","heat":13},{"cell":306,"stage":"walking","cover":"open","heat":12},{"cell":306,"stage":"walking","cover":"open","heat":11},{"cell":306,"stage":"reaching","cover":"open","heat":11},{"cell":281,"stage":"walking","cover":"open","heat":10},{"cell":281,"stage":"walking","cover":"open","heat":10},{"cell":281,"stage":"walking","cover":"open","heat":13},{"cell":281,"stage":"reaching","cover":"open","heat":13},{"cell":255,"stage":"walking","cover":"open","heat":11},{"cell":255,"stage":"walking","cover":"open","heat":11},{"cell":255,"stage":"walking","cover":"open","heat":11},{"cell":255,"stage":"reaching","cover":"open","heat":11},{"cell":230,"stage":"walking","cover":"open","heat":11},{"cell":230,"stage":"walking","cover":"open","heat":29},{"cell":230,"stage":"reaching","cover":"shade","heat":25}]},"arriving":226053,"if_leaving":226053},"hours_done":1}},{"id":29,"ice":292425,"camels":3,"journey":{"market":"anar","cell":56,"decided_at":184,"decided_for":292425,"choice":{"plan":{"legs":[{"cell":56,"stage":"resting","cover":"shade","heat":29},{"cell":82,"stage":"walking","cover":"shade","heat":20},{"cell":82,"stage":"reaching","cover":"open","heat":13},{"cell":109,"stage":"walking","cover":"open","heat":12},{"cell":109,"stage":"reaching","cover":"open","heat":11},{"cell":135,"stage":"walking","cover":"open","heat":11},{"cell":135,"stage":"reaching","cover":"open","heat":10},{"cell":162,"stage":"walking","cover":"open","heat":10},{"cell":162,"stage":"reaching","cover":"shade","heat":8},{"cell":162,"stage":"resting","cover":"vault","heat":6},{"cell":162,"stage":"resting","cover":"vault","heat":6},{"cell":162,"stage":"resting","cover":"vault","heat":6},{"cell":162,"stage":"resting","cover":"vault","heat":6},{"cell":162,"stage":"resting","cover":"vault","heat":6},{"cell":162,"stage":"resting","cover":"vault","heat":6},{"cell":162,"stage":"resting","cover":"vault","heat":6},{"cell":162,"stage":"resting","cover":"vault","heat":6},{"cell":162,"stage":"resting","cover":"vault","heat":6},{"cell":162,"stage":"resting","cover":"vault","heat":6},{"cell":162,"stage":"resting","cover":"vault","heat":6},{"cell":162,"stage":"resting","cover":"vault","heat":6},{"cell":162,"stage":"resting","cover":"vault","heat":6},{"cell":162,"stage":"resting","cover":"vault","heat":6},{"cell":162,"stage":"resting","cover":"vault","heat":6},{"cell":162,"stage":"resting","cover":"vault","heat":6},{"cell":187,"stage":"walking","cover":"shade","heat":16},{"cell":187,"stage":"reaching","cover":"open","heat":11},{"cell":213,"stage":"walking","cover":"open","heat":10},{"cell":213,"stage":"reaching","cover":"open","heat":9},{"cell":239,"stage":"walking","cover":"open","heat":9},{"cell":239,"stage":"reaching","cover":"shade","heat":8},{"cell":266,"stage":"walking","cover":"shade","heat":8},{"cell":266,"stage":"reaching","cover":"open","heat":10},{"cell":292,"stage":"walking","cover":"open","heat":10},{"cell":292,"stage":"reaching","cover":"open","heat":9},{"cell":319,"stage":"walking","cover":"open","heat":9},{"cell":319,"stage":"reaching","cover":"open","heat":9},{"cell":320,"stage":"walking","cover":"open","heat":9},{"cell":320,"stage":"reaching","cover":"shade","heat":9}]},"arriving":251395,"if_leaving":250737},"hours_done":0}},{"id":30,"ice":292425,"camels":3,"journey":{"market":"city","cell":107,"decided_at":184,"decided_for":292425,"choice":{"plan":{"legs":[{"cell":133,"stage":"walking","cover":"shade","heat":29},{"cell":133,"stage":"reaching","cover":"open","heat":29},{"cell":134,"stage":"walking","cover":"open","heat":13},{"cell":134,"stage":"reaching","cover":"open","heat":12},{"cell":135,"stage":"walking","cover":"open","heat":11},{"cell":135,"stage":"reaching","cover":"open","heat":11},{"cell":136,"stage":"walking","cover":"open","heat":10},{"cell":136,"stage":"walking","cover":"open","heat":10},{"cell":136,"stage":"walking","cover":"open","heat":8},{"cell":136,"stage":"reaching","cover":"open","heat":8},{"cell":111,"stage":"walking","cover":"open","heat":7},{"cell":111,"stage":"walking","cover":"open","heat":7},{"cell":111,"stage":"walking","cover":"open","heat":7},{"cell":111,"stage":"reaching","cover":"open","heat":7},{"cell":85,"stage":"walking","cover":"open","heat":7},{"cell":85,"stage":"walking","cover":"open","heat":22},{"cell":85,"stage":"walking","cover":"shade","heat":19},{"cell":85,"stage":"reaching","cover":"shade","heat":25},{"cell":85,"stage":"resting","cover":"shade","heat":32},{"cell":85,"stage":"resting","cover":"shade","heat":36},{"cell":85,"stage":"resting","cover":"shade","heat":39},{"cell":85,"stage":"resting","cover":"shade","heat":39},{"cell":85,"stage":"resting","cover":"shade","heat":37},{"cell":85,"stage":"resting","cover":"shade","heat":33},{"cell":86,"stage":"walking","cover":"shade","heat":25},{"cell":86,"stage":"walking","cover":"shade","heat":16},{"cell":86,"stage":"walking","cover":"open","heat":11},{"cell":86,"stage":"reaching","cover":"open","heat":10},{"cell":87,"stage":"walking","cover":"open","heat":9},{"cell":87,"stage":"walking","cover":"open","heat":9},{"cell":87,"stage":"walking","cover":"open","heat":8},{"cell":87,"stage":"reaching","cover":"open","heat":8},{"cell":88,"stage":"walking","cover":"open","heat":10},{"cell":88,"stage":"walking","cover":"open","heat":10},{"cell":88,"stage":"walking","cover":"open","heat":9},{"cell":88,"stage":"reaching","cover":"open","heat":9},{"cell":89,"stage":"walking","cover":"open","heat":9},{"cell":89,"stage":"walking","cover":"open","heat":9},{"cell":89,"stage":"walking","cover":"shade","heat":9},{"cell":89,"stage":"reaching","cover":"shade","heat":13},{"cell":90,"stage":"walking","cover":"shade","heat":21},{"cell":90,"stage":"walking","cover":"shade","heat":29},{"cell":90,"stage":"walking","cover":"shade","heat":36},{"cell":90,"stage":"reaching","cover":"shade","heat":41},{"cell":90,"stage":"resting","cover":"shade","heat":45},{"cell":90,"stage":"resting","cover":"shade","heat":45},{"cell":90,"stage":"resting","cover":"shade","heat":43},{"cell":90,"stage":"resting","cover":"shade","heat":38},{"cell":91,"stage":"walking","cover":"shade","heat":29},{"cell":91,"stage":"walking","cover":"shade","heat":20},{"cell":91,"stage":"walking","cover":"open","heat":13},{"cell":91,"stage":"reaching","cover":"open","heat":12},{"cell":92,"stage":"walking","cover":"open","heat":11},{"cell":92,"stage":"walking","cover":"open","heat":11},{"cell":92,"stage":"walking","cover":"open","heat":10},{"cell":92,"stage":"reaching","cover":"open","heat":10},{"cell":93,"stage":"walking","cover":"open","heat":13},{"cell":93,"stage":"walking","cover":"open","heat":13},{"cell":93,"stage":"walking","cover":"open","heat":11},{"cell":93,"stage":"reaching","cover":"open","heat":11},{"cell":68,"stage":"walking","cover":"open","heat":11},{"cell":68,"stage":"walking","cover":"open","heat":11},{"cell":68,"stage":"reaching","cover":"shade","heat":11},{"cell":68,"stage":"resting","cover":"shade","heat":17},{"cell":68,"stage":"resting","cover":"shade","heat":25},{"cell":68,"stage":"resting","cover":"shade","heat":34},{"cell":68,"stage":"resting","cover":"shade","heat":43},{"cell":68,"stage":"resting","cover":"shade","heat":50},{"cell":68,"stage":"resting","cover":"shade","heat":54},{"cell":68,"stage":"resting","cover":"shade","heat":55},{"cell":68,"stage":"resting","cover":"shade","heat":53},{"cell":94,"stage":"walking","cover":"shade","heat":46},{"cell":94,"stage":"walking","cover":"open","heat":61},{"cell":94,"stage":"reaching","cover":"open","heat":35},{"cell":95,"stage":"walking","cover":"open","heat":16},{"cell":95,"stage":"walking","cover":"open","heat":15},{"cell":95,"stage":"walking","cover":"open","heat":14},{"cell":95,"stage":"reaching","cover":"open","heat":14},{"cell":96,"stage":"walking","cover":"open","heat":13},{"cell":96,"stage":"walking","cover":"open","heat":13},{"cell":96,"stage":"walking","cover":"open","heat":10},{"cell":96,"stage":"reaching","cover":"open","heat":10},{"cell":97,"stage":"walking","cover":"open","heat":9},{"cell":97,"stage":"walking","cover":"open","heat":9},{"cell":97,"stage":"walking","cover":"open","heat":9},{"cell":97,"stage":"reaching","cover":"open","heat":9},{"cell":124,"stage":"walking","cover":"open","heat":9},{"cell":124,"stage":"walking","cover":"open","heat":25},{"cell":124,"stage":"walking","cover":"shade","heat":21},{"cell":124,"stage":"reaching","cover":"shade","heat":29},{"cell":124,"stage":"resting","cover":"shade","heat":36},{"cell":124,"stage":"resting","cover":"shade","heat":41},{"cell":124,"stage":"resting","cover":"shade","heat":45},{"cell":124,"stage":"resting","cover":"shade","heat":45},{"cell":150,"stage":"walking","cover":"shade","heat":43},{"cell":150,"stage":"walking","cover":"shade","heat":38},{"cell":150,"stage":"walking","cover":"open","heat":52},{"cell":150,"stage":"reaching","cover":"open","heat":29},{"cell":177,"stage":"walking","cover":"open","heat":13},{"cell":177,"stage":"walking","cover":"open","heat":12},{"cell":177,"stage":"walking","cover":"open","heat":11},{"cell":177,"stage":"reaching","cover":"open","heat":11},{"cell":202,"stage":"walking","cover":"open","heat":10},{"cell":202,"stage":"walking","cover":"open","heat":10},{"cell":202,"stage":"walking","cover":"open","heat":9},{"cell":202,"stage":"reaching","cover":"open","heat":9},{"cell":229,"stage":"walking","cover":"open","heat":8},{"cell":229,"stage":"walking","cover":"open","heat":8},{"cell":229,"stage":"walking","cover":"open","heat":8},{"cell":229,"stage":"reaching","cover":"open","heat":8},{"cell":230,"stage":"walking","cover":"open","heat":8},{"cell":230,"stage":"walking","cover":"open","heat":19},{"cell":230,"stage":"reaching","cover":"shade","heat":18}]},"arriving":89931,"if_leaving":89931},"hours_done":0}},{"id":31,"ice":292425,"camels":3,"journey":{"market":"city","cell":184,"decided_at":183,"decided_for":297073,"choice":{"plan":{"legs":[{"cell":185,"stage":"walking","cover":"shade","heat":38},{"cell":185,"stage":"reaching","cover":"open","heat":52},{"cell":186,"stage":"walking","cover":"open","heat":29},{"cell":186,"stage":"reaching","cover":"open","heat":13},{"cell":187,"stage":"walking","cover":"open","heat":12},{"cell":187,"stage":"reaching","cover":"open","heat":11},{"cell":213,"stage":"walking","cover":"open","heat":11},{"cell":213,"stage":"reaching","cover":"open","heat":10},{"cell":239,"stage":"walking","cover":"open","heat":10},{"cell":239,"stage":"reaching","cover":"shade","heat":8},{"cell":266,"stage":"walking","cover":"shade","heat":8},{"cell":266,"stage":"reaching","cover":"open","heat":7},{"cell":292,"stage":"walking","cover":"open","heat":7},{"cell":292,"stage":"reaching","cover":"open","heat":7},{"cell":319,"stage":"walking","cover":"open","heat":7},{"cell":319,"stage":"reaching","cover":"open","heat":7},{"cell":320,"stage":"walking","cover":"open","heat":22},{"cell":320,"stage":"reaching","cover":"shade","heat":19},{"cell":320,"stage":"resting","cover":"shade","heat":25},{"cell":320,"stage":"resting","cover":"shade","heat":32},{"cell":320,"stage":"resting","cover":"shade","heat":36},{"cell":320,"stage":"resting","cover":"shade","heat":39},{"cell":320,"stage":"resting","cover":"shade","heat":39},{"cell":320,"stage":"resting","cover":"shade","heat":37},{"cell":346,"stage":"walking","cover":"shade","heat":33},{"cell":346,"stage":"walking","cover":"open","heat":46},{"cell":346,"stage":"reaching","cover":"open","heat":25},{"cell":347,"stage":"walking","cover":"open","heat":11},{"cell":347,"stage":"walking","cover":"open","heat":10},{"cell":347,"stage":"walking","cover":"open","heat":9},{"cell":347,"stage":"reaching","cover":"open","heat":9},{"cell":322,"stage":"walking","cover":"open","heat":8},{"cell":322,"stage":"walking","cover":"open","heat":8},{"cell":322,"stage":"walking","cover":"open","heat":10},{"cell":322,"stage":"reaching","cover":"open","heat":10},{"cell":323,"stage":"walking","cover":"open","heat":9},{"cell":323,"stage":"walking","cover":"open","heat":9},{"cell":323,"stage":"walking","cover":"open","heat":9},{"cell":323,"stage":"reaching","cover":"open","heat":9},{"cell":297,"stage":"walking","cover":"open","heat":9},{"cell":297,"stage":"walking","cover":"open","heat":25},{"cell":297,"stage":"walking","cover":"open","heat":48},{"cell":297,"stage":"reaching","cover":"open","heat":68},{"cell":298,"stage":"walking","cover":"open","heat":84},{"cell":298,"stage":"walking","cover":"open","heat":94},{"cell":298,"stage":"walking","cover":"open","heat":99},{"cell":298,"stage":"reaching","cover":"open","heat":98},{"cell":299,"stage":"walking","cover":"open","heat":90},{"cell":299,"stage":"walking","cover":"open","heat":74},{"cell":299,"stage":"walking","cover":"open","heat":52},{"cell":299,"stage":"reaching","cover":"open","heat":29},{"cell":300,"stage":"walking","cover":"open","heat":13},{"cell":300,"stage":"walking","cover":"open","heat":12},{"cell":300,"stage":"walking","cover":"open","heat":11},{"cell":300,"stage":"reaching","cover":"open","heat":11},{"cell":301,"stage":"walking","cover":"open","heat":10},{"cell":301,"stage":"walking","cover":"open","heat":10},{"cell":301,"stage":"walking","cover":"open","heat":13},{"cell":301,"stage":"reaching","cover":"open","heat":13},{"cell":302,"stage":"walking","cover":"open","heat":11},{"cell":302,"stage":"walking","cover":"open","heat":11},{"cell":302,"stage":"walking","cover":"shade","heat":11},{"cell":302,"stage":"reaching","cover":"shade","heat":11},{"cell":303,"stage":"walking","cover":"shade","heat":11},{"cell":303,"stage":"walking","cover":"shade","heat":17},{"cell":303,"stage":"walking","cover":"shade","heat":25},{"cell":303,"stage":"reaching","cover":"shade","heat":34},{"cell":304,"stage":"walking","cover":"shade","heat":43},{"cell":304,"stage":"walking","cover":"shade","heat":50},{"cell":304,"stage":"walking","cover":"shade","heat":54},{"cell":304,"stage":"reaching","cover":"shade","heat":55},{"cell":305,"stage":"walking","cover":"shade","heat":53},{"cell":305,"stage":"walking","cover":"shade","heat":46},{"cell":305,"stage":"walking","cover":"open","heat":61},{"cell":305,"stage":"reaching","cover":"open","heat":35},{"cell":306,"stage":"walking","cover":"open","heat":16},{"cell":306,"stage":"walking","cover":"open","heat":15},{"cell":306,"stage":"walking","cover":"open","heat":14},{"cell":306,"stage":"reaching","cover":"open","heat":14},{"cell":281,"stage":"walking","cover":"open","heat":13},{"cell":281,"stage":"walking","cover":"open","heat":13},{"cell":281,"stage":"walking","cover":"open","heat":10},{"cell":281,"stage":"reaching","cover":"open","heat":10},{"cell":255,"stage":"walking","cover":"open","heat":9},{"cell":255,"stage":"walking","cover":"open","heat":9},{"cell":255,"stage":"walking","cover":"open","heat":9},{"cell":255,"stage":"reaching","cover":"open","heat":9},{"cell":230,"stage":"walking","cover":"open","heat":9},{"cell":230,"stage":"walking","cover":"open","heat":25},{"cell":230,"stage":"reaching","cover":"shade","heat":21}]},"arriving":93348,"if_leaving":93348},"hours_done":1}},{"id":32,"ice":292425,"camels":3,"journey":{"market":"city","cell":263,"decided_at":184,"decided_for":292425,"choice":{"plan":{"legs":[{"cell":263,"stage":"resting","cover":"shade","heat":29},{"cell":264,"stage":"walking","cover":"shade","heat":20},{"cell":264,"stage":"reaching","cover":"open","heat":13},{"cell":238,"stage":"walking","cover":"open","heat":12},{"cell":238,"stage":"reaching","cover":"open","heat":11},{"cell":239,"stage":"walking","cover":"open","heat":11},{"cell":239,"stage":"reaching","cover":"shade","heat":10},{"cell":266,"stage":"walking","cover":"shade","heat":10},{"cell":266,"stage":"reaching","cover":"open","heat":8},{"cell":292,"stage":"walking","cover":"open","heat":8},{"cell":292,"stage":"reaching","cover":"open","heat":7},{"cell":319,"stage":"walking","cover":"open","heat":7},{"cell":319,"stage":"reaching","cover":"open","heat":7},{"cell":320,"stage":"walking","cover":"open","heat":7},{"cell":320,"stage":"reaching","cover":"shade","heat":7},{"cell":320,"stage":"resting","cover":"shade","heat":11},{"cell":320,"stage":"resting","cover":"shade","heat":19},{"cell":320,"stage":"resting","cover":"shade","heat":25},{"cell":320,"stage":"resting","cover":"shade","heat":32},{"cell":320,"stage":"resting","cover":"shade","heat":36},{"cell":320,"stage":"resting","cover":"shade","heat":39},{"cell":320,"stage":"resting","cover":"shade","heat":39},{"cell":320,"stage":"resting","cover":"shade","heat":37},{"cell":346,"stage":"walking","cover":"shade","heat":33},{"cell":346,"stage":"walking","cover":"open","heat":46},{"cell":346,"stage":"reaching","cover":"open","heat":25},{"cell":347,"stage":"walking","cover":"open","heat":11},{"cell":347,"stage":"walking","cover":"open","heat":10},{"cell":347,"stage":"walking","cover":"open","heat":9},{"cell":347,"stage":"reaching","cover":"open","heat":9},{"cell":322,"stage":"walking","cover":"open","heat":8},{"cell":322,"stage":"walking","cover":"open","heat":8},{"cell":322,"stage":"walking","cover":"open","heat":10},{"cell":322,"stage":"reaching","cover":"open","heat":10},{"cell":323,"stage":"walking","cover":"open","heat":9},{"cell":323,"stage":"walking","cover":"open","heat":9},{"cell":323,"stage":"walking","cover":"open","heat":9},{"cell":323,"stage":"reaching","cover":"open","heat":9},{"cell":297,"stage":"walking","cover":"open","heat":9},{"cell":297,"stage":"walking","cover":"open","heat":25},{"cell":297,"stage":"walking","cover":"open","heat":48},{"cell":297,"stage":"reaching","cover":"open","heat":68},{"cell":298,"stage":"walking","cover":"open","heat":84},{"cell":298,"stage":"walking","cover":"open","heat":94},{"cell":298,"stage":"walking","cover":"open","heat":99},{"cell":298,"stage":"reaching","cover":"open","heat":98},{"cell":299,"stage":"walking","cover":"open","heat":90},{"cell":299,"stage":"walking","cover":"open","heat":74},{"cell":299,"stage":"walking","cover":"open","heat":52},{"cell":299,"stage":"reaching","cover":"open","heat":29},{"cell":300,"stage":"walking","cover":"open","heat":13},{"cell":300,"stage":"walking","cover":"open","heat":12},{"cell":300,"stage":"walking","cover":"open","heat":11},{"cell":300,"stage":"reaching","cover":"open","heat":11},{"cell":301,"stage":"walking","cover":"open","heat":10},{"cell":301,"stage":"walking","cover":"open","heat":10},{"cell":301,"stage":"walking","cover":"open","heat":13},{"cell":301,"stage":"reaching","cover":"open","heat":13},{"cell":302,"stage":"walking","cover":"open","heat":11},{"cell":302,"stage":"walking","cover":"open","heat":11},{"cell":302,"stage":"walking","cover":"shade","heat":11},{"cell":302,"stage":"reaching","cover":"shade","heat":11},{"cell":303,"stage":"walking","cover":"shade","heat":11},{"cell":303,"stage":"walking","cover":"shade","heat":17},{"cell":303,"stage":"walking","cover":"shade","heat":25},{"cell":303,"stage":"reaching","cover":"shade","heat":34},{"cell":304,"stage":"walking","cover":"shade","heat":43},{"cell":304,"stage":"walking","cover":"shade","heat":50},{"cell":304,"stage":"walking","cover":"shade","heat":54},{"cell":304,"stage":"reaching","cover":"shade","heat":55},{"cell":305,"stage":"walking","cover":"shade","heat":53},{"cell":305,"stage":"walking","cover":"shade","heat":46},{"cell":305,"stage":"walking","cover":"open","heat":61},{"cell":305,"stage":"reaching","cover":"open","heat":35},{"cell":306,"stage":"walking","cover":"open","heat":16},{"cell":306,"stage":"walking","cover":"open","heat":15},{"cell":306,"stage":"walking","cover":"open","heat":14},{"cell":306,"stage":"reaching","cover":"open","heat":14},{"cell":281,"stage":"walking","cover":"open","heat":13},{"cell":281,"stage":"walking","cover":"open","heat":13},{"cell":281,"stage":"walking","cover":"open","heat":10},{"cell":281,"stage":"reaching","cover":"open","heat":10},{"cell":255,"stage":"walking","cover":"open","heat":9},{"cell":255,"stage":"walking","cover":"open","heat":9},{"cell":255,"stage":"walking","cover":"open","heat":9},{"cell":255,"stage":"reaching","cover":"open","heat":9},{"cell":230,"stage":"walking","cover":"open","heat":9},{"cell":230,"stage":"walking","cover":"open","heat":25},{"cell":230,"stage":"reaching","cover":"shade","heat":21}]},"arriving":95832,"if_leaving":95308},"hours_done":0}}],"made":8100000,"sold":2414699,"melted":3228617,"next_id":33}}