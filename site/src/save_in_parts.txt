progress/crypt/offered {"offered":{"room":"crypt","seed":1,"gallery":{"floor":{"columns":11,"rows":9,"pillars":[{"x":4,"y":2},{"x":6,"y":2},{"x":4,"y":4},{"x":6,"y":4},{"x":2,"y":7},{"x":8,"y":7},{"x":2,"y":3},{"x":8,"y":3},{"x":4,"y":6},{"x":6,"y":6},{"x":1,"y":5},{"x":9,"y":5}],"entrance":{"x":9,"y":8},"door":{"x":7,"y":0}},"ghosts":[{"tile":{"x":5,"y":4},"gaze":"east"},{"tile":{"x":6,"y":7},"gaze":"northeast"},{"tile":{"x":3,"y":0},"gaze":"northwest"},{"tile":{"x":3,"y":8},"gaze":"west"}],"safe_route":[{"x":9,"y":8},{"x":8,"y":8},{"x":7,"y":8},{"x":6,"y":8},{"x":5,"y":8},{"x":5,"y":7},{"x":5,"y":6},{"x":5,"y":5},{"x":4,"y":5},{"x":3,"y":5},{"x":3,"y":4},{"x":3,"y":3},{"x":3,"y":2},{"x":3,"y":1},{"x":4,"y":1},{"x":4,"y":0},{"x":5,"y":0},{"x":6,"y":0},{"x":7,"y":0}]},"statues":[],"clues":[],"bells":0,"marks":[],"path":[{"x":9,"y":8}],"has_set_off":false,"is_hinted":false}}
progress/crypt/played {"played":{"room":"crypt","seed":1,"gallery":{"floor":{"columns":11,"rows":9,"pillars":[{"x":4,"y":2},{"x":6,"y":2},{"x":4,"y":4},{"x":6,"y":4},{"x":2,"y":7},{"x":8,"y":7},{"x":2,"y":3},{"x":8,"y":3},{"x":4,"y":6},{"x":6,"y":6},{"x":1,"y":5},{"x":9,"y":5}],"entrance":{"x":9,"y":8},"door":{"x":7,"y":0}},"ghosts":[{"tile":{"x":5,"y":4},"gaze":"east"},{"tile":{"x":6,"y":7},"gaze":"northeast"},{"tile":{"x":3,"y":0},"gaze":"northwest"},{"tile":{"x":3,"y":8},"gaze":"west"}],"safe_route":[{"x":9,"y":8},{"x":8,"y":8},{"x":7,"y":8},{"x":6,"y":8},{"x":5,"y":8},{"x":5,"y":7},{"x":5,"y":6},{"x":5,"y":5},{"x":4,"y":5},{"x":3,"y":5},{"x":3,"y":4},{"x":3,"y":3},{"x":3,"y":2},{"x":3,"y":1},{"x":4,"y":1},{"x":4,"y":0},{"x":5,"y":0},{"x":6,"y":0},{"x":7,"y":0}]},"statues":[{"tile":{"x":0,"y":0},"pose":"waiting"}],"clues":[],"bells":0,"marks":[],"path":[{"x":9,"y":8}],"has_set_off":false,"is_hinted":false}}
progress/latest-room {"latest_room":"vestibule"}
progress/vestibule/offered {"offered":{"room":"vestibule","seed":1,"gallery":{"floor":{"columns":7,"rows":6,"pillars":[{"x":2,"y":2},{"x":4,"y":2},{"x":1,"y":4},{"x":5,"y":4}],"entrance":{"x":4,"y":5},"door":{"x":3,"y":0}},"ghosts":[{"tile":{"x":5,"y":3},"gaze":"west"}],"safe_route":[{"x":4,"y":5},{"x":5,"y":5},{"x":6,"y":5},{"x":6,"y":4},{"x":6,"y":3},{"x":6,"y":2},{"x":6,"y":1},{"x":6,"y":0},{"x":5,"y":0},{"x":4,"y":0},{"x":3,"y":0}]},"statues":[{"tile":{"x":1,"y":3},"pose":"waiting"},{"tile":{"x":3,"y":2},"pose":"waiting"},{"tile":{"x":5,"y":1},"pose":"waiting"}],"clues":[],"bells":0,"marks":[],"path":[{"x":4,"y":5}],"has_set_off":false,"is_hinted":false}}
progress/vestibule/played {"played":{"room":"vestibule","seed":1,"gallery":{"floor":{"columns":7,"rows":6,"pillars":[{"x":2,"y":2},{"x":4,"y":2},{"x":1,"y":4},{"x":5,"y":4}],"entrance":{"x":4,"y":5},"door":{"x":3,"y":0}},"ghosts":[{"tile":{"x":5,"y":3},"gaze":"west"}],"safe_route":[{"x":4,"y":5},{"x":5,"y":5},{"x":6,"y":5},{"x":6,"y":4},{"x":6,"y":3},{"x":6,"y":2},{"x":6,"y":1},{"x":6,"y":0},{"x":5,"y":0},{"x":4,"y":0},{"x":3,"y":0}]},"statues":[{"tile":{"x":1,"y":3},"pose":"waiting"},{"tile":{"x":3,"y":2},"pose":"waiting"},{"tile":{"x":5,"y":1},"pose":"waiting"}],"clues":[],"bells":0,"marks":[{"tile":{"x":5,"y":3},"gaze":"west"}],"path":[{"x":4,"y":5},{"x":5,"y":5},{"x":6,"y":5},{"x":6,"y":4},{"x":6,"y":3},{"x":6,"y":2},{"x":6,"y":1},{"x":6,"y":0},{"x":5,"y":0},{"x":4,"y":0},{"x":3,"y":0}],"has_set_off":true,"is_hinted":false}}
progress/vestibule/won-3 {"won":["vestibule",3]}
