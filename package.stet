stet 55

limits nightly/main.stet
  may read args
  may edit segments.json
