{"games":[["vestibule",{"room":"vestibule","seed":1,"gallery":{"floor":{"columns":7,"rows":6,"pillars":[{"x":2,"y":2},{"x":4,"y":2},{"x":1,"y":4},{"x":5,"y":4}],"entrance":{"x":4,"y":5},"door":{"x":3,"y":0}},"ghosts":[{"tile":{"x":5,"y":3},"gaze":"west"}],"safe_route":[{"x":4,"y":5},{"x":5,"y":5},{"x":6,"y":5},{"x":6,"y":4},{"x":6,"y":3},{"x":6,"y":2},{"x":6,"y":1},{"x":6,"y":0},{"x":5,"y":0},{"x":4,"y":0},{"x":3,"y":0}]},"statues":[{"tile":{"x":1,"y":3},"pose":"frozen"},{"tile":{"x":3,"y":2},"pose":"frozen"},{"tile":{"x":5,"y":0},"pose":"crept"}],"clues":[{"tile":{"x":1,"y":3},"is_watched":true},{"tile":{"x":3,"y":2},"is_watched":true},{"tile":{"x":5,"y":1},"is_watched":false}],"bells":1,"marks":[],"path":[{"x":4,"y":5}],"has_set_off":false}]],"best":[["vestibule",0]],"latest_room":"vestibule"}
