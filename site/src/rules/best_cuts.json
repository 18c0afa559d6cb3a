{"pages": {
  "tea": [{
    "junctions": [
      {"on_rim": 4.82249},
      {"on_rim": 1.52082}
    ],
    "cuts": [
      {"from": 0, "to": 1, "left": 0, "right": 1, "bow": -0.37483}
    ]
  }],
  "generations": [{
    "junctions": [
      {"on_rim": 0.39891},
      {"on_rim": 2.31065},
      {"on_rim": 5.30463},
      {"inside": {"x": 3.0705, "y": -0.8014}}
    ],
    "cuts": [
      {"from": 0, "to": 3, "left": 2, "right": 1, "bow": 0.11662},
      {"from": 3, "to": 1, "left": 0, "right": 1, "bow": -0.23103},
      {"from": 2, "to": 3, "left": 0, "right": 2, "bow": -0.28683}
    ]
  }],
  "moon": [{
    "junctions": [
      {"on_rim": 0.72695},
      {"on_rim": 3.81023},
      {"on_rim": 1.83017},
      {"on_rim": 5.36368},
      {"inside": {"x": -2.8587, "y": -0.5354}},
      {"inside": {"x": 1.2097, "y": -1.321}}
    ],
    "cuts": [
      {"from": 4, "to": 1, "left": 3, "right": 0, "bow": 0.01849},
      {"from": 0, "to": 5, "left": 2, "right": 1, "bow": 0.12314},
      {"from": 4, "to": 2, "left": 0, "right": 1, "bow": -0.2542},
      {"from": 3, "to": 5, "left": 3, "right": 2, "bow": -0.27065},
      {"from": 4, "to": 5, "left": 1, "right": 3, "bow": 0.10096}
    ]
  }],
  "sumo": [{
    "junctions": [
      {"on_rim": 2.12476},
      {"on_rim": 4.06201},
      {"inside": {"x": -4.8116, "y": 1.1321}},
      {"on_rim": 3.28473},
      {"inside": {"x": -2.9167, "y": -1.6367}},
      {"on_rim": 4.81516},
      {"inside": {"x": 1.4915, "y": -3.3047}},
      {"on_rim": 5.78496}
    ],
    "cuts": [
      {"from": 4, "to": 1, "left": 3, "right": 0, "bow": -0.0113},
      {"from": 4, "to": 6, "left": 1, "right": 3, "bow": -0.25333},
      {"from": 2, "to": 0, "left": 2, "right": 1, "bow": 0.22333},
      {"from": 2, "to": 3, "left": 0, "right": 2, "bow": 0.05698},
      {"from": 6, "to": 5, "left": 4, "right": 3, "bow": 0.05301},
      {"from": 6, "to": 7, "left": 1, "right": 4, "bow": -0.51113},
      {"from": 4, "to": 2, "left": 0, "right": 1, "bow": 0.18499}
    ]
  }],
  "picnic": [{
    "junctions": [
      {"on_rim": -0.09341},
      {"on_rim": 0.84236},
      {"on_rim": 2.3188},
      {"on_rim": 4.74151},
      {"on_rim": 3.50088},
      {"inside": {"x": -4.6668, "y": 0.3634}},
      {"inside": {"x": -0.1574, "y": -1.5815}},
      {"inside": {"x": 5.9797, "y": 1.9673}}
    ],
    "cuts": [
      {"from": 2, "to": 5, "left": 2, "right": 0, "bow": -0.12138},
      {"from": 4, "to": 5, "left": 0, "right": 3, "bow": 0.06883},
      {"from": 0, "to": 7, "left": 4, "right": 1, "bow": -0.014},
      {"from": 6, "to": 3, "left": 4, "right": 3, "bow": 3e-05},
      {"from": 6, "to": 5, "left": 3, "right": 2, "bow": 0.04736},
      {"from": 7, "to": 1, "left": 2, "right": 1, "bow": -0.05427},
      {"from": 6, "to": 7, "left": 2, "right": 4, "bow": -0.06839}
    ]
  }],
  "temple": [{
    "junctions": [
      {"on_rim": -1.34823},
      {"on_rim": 0.63584},
      {"on_rim": 1.63336},
      {"inside": {"x": 3.0181, "y": -1.8316}},
      {"inside": {"x": -1.4166, "y": 1.0683}},
      {"on_rim": 2.95482},
      {"on_rim": -0.18145},
      {"inside": {"x": 7.9478, "y": 0.3983}},
      {"on_rim": 4.36077},
      {"inside": {"x": -4.0982, "y": -0.534}}
    ],
    "cuts": [
      {"from": 3, "to": 7, "left": 2, "right": 1, "bow": -0.01601},
      {"from": 4, "to": 2, "left": 3, "right": 2, "bow": -0.06579},
      {"from": 3, "to": 4, "left": 5, "right": 2, "bow": 0.02724},
      {"from": 0, "to": 3, "left": 5, "right": 1, "bow": 0.01381},
      {"from": 1, "to": 7, "left": 4, "right": 2, "bow": 0.1809},
      {"from": 6, "to": 7, "left": 1, "right": 4, "bow": -0.13478},
      {"from": 5, "to": 9, "left": 3, "right": 0, "bow": -0.14582},
      {"from": 4, "to": 9, "left": 5, "right": 3, "bow": 0.04325},
      {"from": 8, "to": 9, "left": 0, "right": 5, "bow": 0.07516}
    ]
  }],
  "gods": [{
    "junctions": [
      {"on_rim": -0.63618},
      {"inside": {"x": 6.4226, "y": -0.9913}},
      {"on_rim": 0.17306},
      {"on_rim": 3.90518},
      {"inside": {"x": -4.3203, "y": -1.8803}},
      {"on_rim": 2.13359},
      {"on_rim": 1.37919},
      {"inside": {"x": 2.5419, "y": 0.2127}},
      {"on_rim": 2.86135},
      {"inside": {"x": -6.8166, "y": 2.4767}},
      {"on_rim": 4.86203},
      {"inside": {"x": -0.294, "y": -2.5862}}
    ],
    "cuts": [
      {"from": 0, "to": 1, "left": 6, "right": 2, "bow": -0.23463},
      {"from": 3, "to": 4, "left": 5, "right": 4, "bow": 0.05877},
      {"from": 4, "to": 9, "left": 5, "right": 3, "bow": 0.12287},
      {"from": 1, "to": 7, "left": 6, "right": 1, "bow": -0.01501},
      {"from": 7, "to": 6, "left": 3, "right": 1, "bow": -0.11191},
      {"from": 2, "to": 1, "left": 2, "right": 1, "bow": 0.32617},
      {"from": 9, "to": 5, "left": 0, "right": 3, "bow": 0.27574},
      {"from": 8, "to": 9, "left": 0, "right": 5, "bow": 0.15514},
      {"from": 4, "to": 11, "left": 3, "right": 4, "bow": -0.04737},
      {"from": 7, "to": 11, "left": 6, "right": 3, "bow": 0.04746},
      {"from": 10, "to": 11, "left": 4, "right": 6, "bow": -0.0023}
    ]
  }],
  "new-year": [{
    "junctions": [
      {"on_rim": 0.87322},
      {"inside": {"x": 1.2682, "y": 2.1039}},
      {"inside": {"x": 4.6189, "y": 2.9147}},
      {"inside": {"x": 1.0026, "y": -1.0181}},
      {"on_rim": 6.24074},
      {"inside": {"x": 6.482, "y": -0.2115}},
      {"on_rim": 2.77598},
      {"inside": {"x": -4.0814, "y": 1.4831}},
      {"on_rim": 5.40185},
      {"inside": {"x": 4.8418, "y": -2.4776}},
      {"inside": {"x": -1.5951, "y": 3.7994}},
      {"on_rim": 1.74017},
      {"on_rim": 4.41752},
      {"inside": {"x": -1.8144, "y": -2.0991}}
    ],
    "cuts": [
      {"from": 2, "to": 0, "left": 6, "right": 2, "bow": -0.13065},
      {"from": 1, "to": 2, "left": 6, "right": 1, "bow": -0.16166},
      {"from": 3, "to": 1, "left": 4, "right": 1, "bow": -0.03966},
      {"from": 4, "to": 5, "left": 5, "right": 2, "bow": -0.0137},
      {"from": 9, "to": 3, "left": 7, "right": 1, "bow": -0.20551},
      {"from": 7, "to": 6, "left": 0, "right": 3, "bow": -0.07506},
      {"from": 2, "to": 5, "left": 2, "right": 1, "bow": -0.06191},
      {"from": 5, "to": 9, "left": 5, "right": 1, "bow": -0.05485},
      {"from": 8, "to": 9, "left": 7, "right": 5, "bow": -0.18164},
      {"from": 10, "to": 1, "left": 6, "right": 4, "bow": -0.1135},
      {"from": 10, "to": 7, "left": 4, "right": 3, "bow": 0.12394},
      {"from": 10, "to": 11, "left": 3, "right": 6, "bow": -0.01409},
      {"from": 3, "to": 13, "left": 7, "right": 4, "bow": -0.11197},
      {"from": 13, "to": 7, "left": 0, "right": 4, "bow": -0.21384},
      {"from": 12, "to": 13, "left": 0, "right": 7, "bow": -0.07179}
    ]
  }]
}}
