{"notice":{"id":"T-104","amendment":1,"complete":true,"closes":"2027-03-19T12:00:00.000Z","documents":[{"name":"spec.txt","size":169,"sha256":"6f085ee15d21deca3a436820c7b4bdf164f2e9e091c23e39e774cab3c622966e"}]},"clauses":[{"place":{"document":"spec.txt","part":"","number":"1.1","is_above":false,"occurrence":1},"wording":"Price clauses 3.0 to 4.0 together."},{"place":{"document":"spec.txt","part":"","number":"1.2","is_above":false,"occurrence":1},"wording":"Day rates apply to clauses 3.0 to 4.1."},{"place":{"document":"spec.txt","part":"","number":"2.0","is_above":false,"occurrence":1},"wording":"Safety"},{"place":{"document":"spec.txt","part":"","number":"3.0","is_above":false,"occurrence":1},"wording":"Roof"},{"place":{"document":"spec.txt","part":"","number":"3.1","is_above":false,"occurrence":1},"wording":"Lay tiles."},{"place":{"document":"spec.txt","part":"","number":"3.2","is_above":false,"occurrence":1},"wording":"Fit gutters."},{"place":{"document":"spec.txt","part":"","number":"4.0","is_above":false,"occurrence":1},"wording":"Walls"},{"place":{"document":"spec.txt","part":"","number":"4.1","is_above":false,"occurrence":1},"wording":"Point the brickwork."}],"revisions":[{"amendment":0,"reissue":0,"seen":"2027-01-04T09:00:00.000Z","closes":"2027-03-19T12:00:00.000Z","outline":[{"document":"spec.txt","part":"","number":"1.1","is_above":false,"occurrence":1},{"document":"spec.txt","part":"","number":"1.2","is_above":false,"occurrence":1},{"document":"spec.txt","part":"","number":"2.0","is_above":false,"occurrence":1},{"document":"spec.txt","part":"","number":"2.1","is_above":false,"occurrence":1},{"document":"spec.txt","part":"","number":"3.0","is_above":false,"occurrence":1},{"document":"spec.txt","part":"","number":"3.1","is_above":false,"occurrence":1}],"changes":[]},{"amendment":1,"reissue":0,"seen":"2027-01-05T09:00:00.000Z","closes":"2027-03-19T12:00:00.000Z","outline":[{"document":"spec.txt","part":"","number":"1.1","is_above":false,"occurrence":1},{"document":"spec.txt","part":"","number":"1.2","is_above":false,"occurrence":1},{"document":"spec.txt","part":"","number":"2.0","is_above":false,"occurrence":1},{"document":"spec.txt","part":"","number":"3.0","is_above":false,"occurrence":1},{"document":"spec.txt","part":"","number":"3.1","is_above":false,"occurrence":1},{"document":"spec.txt","part":"","number":"3.2","is_above":false,"occurrence":1},{"document":"spec.txt","part":"","number":"4.0","is_above":false,"occurrence":1},{"document":"spec.txt","part":"","number":"4.1","is_above":false,"occurrence":1}],"changes":[{"reworded":[{"place":{"document":"spec.txt","part":"","number":"1.1","is_above":false,"occurrence":1},"wording":"Price clauses 2.0 to 3.0 together."},{"place":{"document":"spec.txt","part":"","number":"1.1","is_above":false,"occurrence":1},"wording":"Price clauses 3.0 to 4.0 together."}]},{"reworded":[{"place":{"document":"spec.txt","part":"","number":"1.2","is_above":false,"occurrence":1},"wording":"Day rates apply to clauses 2.0 to 3.1."},{"place":{"document":"spec.txt","part":"","number":"1.2","is_above":false,"occurrence":1},"wording":"Day rates apply to clauses 3.0 to 4.1."}]},{"added":{"place":{"document":"spec.txt","part":"","number":"2.0","is_above":false,"occurrence":1},"wording":"Safety"}},{"moved":[{"document":"spec.txt","part":"","number":"2.0","is_above":false,"occurrence":1},{"document":"spec.txt","part":"","number":"3.0","is_above":false,"occurrence":1}]},{"moved":[{"document":"spec.txt","part":"","number":"2.1","is_above":false,"occurrence":1},{"document":"spec.txt","part":"","number":"3.1","is_above":false,"occurrence":1}]},{"added":{"place":{"document":"spec.txt","part":"","number":"3.2","is_above":false,"occurrence":1},"wording":"Fit gutters."}},{"moved":[{"document":"spec.txt","part":"","number":"3.0","is_above":false,"occurrence":1},{"document":"spec.txt","part":"","number":"4.0","is_above":false,"occurrence":1}]},{"moved":[{"document":"spec.txt","part":"","number":"3.1","is_above":false,"occurrence":1},{"document":"spec.txt","part":"","number":"4.1","is_above":false,"occurrence":1}]}]}]}