{"games":[["vestibule",{"room":"vestibule","seed":1,"gallery":{"floor":{"columns":7,"rows":6,"pillars":[{"x":2,"y":2},{"x":4,"y":2},{"x":1,"y":4},{"x":5,"y":4}],"entrance":{"x":4,"y":5},"door":{"x":3,"y":0}},"ghosts":[{"tile":{"x":5,"y":3},"gaze":"west"}],"safe_route":[{"x":4,"y":5},{"x":5,"y":5},{"x":6,"y":5},{"x":6,"y":4},{"x":6,"y":3},{"x":6,"y":2},{"x":6,"y":1},{"x":6,"y":0},{"x":5,"y":0},{"x":4,"y":0},{"x":3,"y":0}]},"statues":[{"tile":{"x":1,"y":3},"pose":"waiting"},{"tile":{"x":3,"y":2},"pose":"waiting"},{"tile":{"x":5,"y":1},"pose":"waiting"}],"clues":[],"bells":0,"marks":[{"tile":{"x":5,"y":3},"gaze":"west"}],"path":[{"x":4,"y":5},{"x":5,"y":5},{"x":6,"y":5},{"x":6,"y":4},{"x":6,"y":3},{"x":6,"y":2},{"x":6,"y":1},{"x":6,"y":0},{"x":5,"y":0},{"x":4,"y":0},{"x":3,"y":0}],"has_set_off":true,"is_hinted":false}],["orangery",{"room":"orangery","seed":1,"gallery":{"floor":{"columns":9,"rows":7,"pillars":[{"x":3,"y":4},{"x":5,"y":4},{"x":1,"y":4},{"x":7,"y":4},{"x":2,"y":2},{"x":6,"y":2}],"entrance":{"x":3,"y":6},"door":{"x":4,"y":0}},"ghosts":[{"tile":{"x":4,"y":4},"gaze":"west"},{"tile":{"x":5,"y":2},"gaze":"west"}],"safe_route":[{"x":3,"y":6},{"x":4,"y":6},{"x":4,"y":5},{"x":5,"y":5},{"x":6,"y":5},{"x":6,"y":4},{"x":6,"y":3},{"x":7,"y":3},{"x":7,"y":2},{"x":7,"y":1},{"x":7,"y":0},{"x":6,"y":0},{"x":5,"y":0},{"x":4,"y":0}]},"statues":[{"tile":{"x":0,"y":0},"pose":"frozen"}],"clues":[{"tile":{"x":0,"y":0},"is_watched":true}],"bells":1,"marks":[],"path":[{"x":3,"y":6}],"has_set_off":false,"is_hinted":true}]],"best":[["vestibule",3],["orangery",0]],"latest_room":"orangery"}