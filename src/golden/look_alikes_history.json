{"notice":{"id":"T-104","amendment":1,"complete":true,"closes":"2027-03-19T12:00:00.000Z","documents":[{"name":"spec.txt","size":48,"sha256":"243111e77004ed50c6ba1915e16048eac024eb065ea8dee7350ed25561aa1c68"}]},"clauses":[{"place":{"document":"spec.txt","part":"","number":"1.1","is_above":false,"occurrence":1},"wording":"Price Lot 1."},{"place":{"document":"spec.txt","part":"Lot 1","number":"","is_above":false,"occurrence":1},"wording":"Gym"},{"place":{"document":"spec.txt","part":"Lot 1","number":"1","is_above":false,"occurrence":1},"wording":"Paint the walls."}],"revisions":[{"amendment":0,"reissue":0,"seen":"2027-01-04T09:00:00.000Z","closes":"2027-03-19T12:00:00.000Z","outline":[{"document":"spec.txt","part":"","number":"1.1","is_above":false,"occurrence":1},{"document":"spec.txt","part":"","number":"1.2","is_above":false,"occurrence":1},{"document":"spec.txt","part":"Lot 1","number":"","is_above":false,"occurrence":1},{"document":"spec.txt","part":"Lot 1","number":"1","is_above":false,"occurrence":1},{"document":"spec.txt","part":"Lot 2","number":"","is_above":false,"occurrence":1},{"document":"spec.txt","part":"Lot 2","number":"1","is_above":false,"occurrence":1}],"changes":[]},{"amendment":1,"reissue":0,"seen":"2027-01-05T09:00:00.000Z","closes":"2027-03-19T12:00:00.000Z","outline":[{"document":"spec.txt","part":"","number":"1.1","is_above":false,"occurrence":1},{"document":"spec.txt","part":"Lot 1","number":"","is_above":false,"occurrence":1},{"document":"spec.txt","part":"Lot 1","number":"1","is_above":false,"occurrence":1}],"changes":[{"moved":[{"document":"spec.txt","part":"Lot 2","number":"","is_above":false,"occurrence":1},{"document":"spec.txt","part":"Lot 1","number":"","is_above":false,"occurrence":1}]},{"moved":[{"document":"spec.txt","part":"Lot 2","number":"1","is_above":false,"occurrence":1},{"document":"spec.txt","part":"Lot 1","number":"1","is_above":false,"occurrence":1}]},{"removed":{"place":{"document":"spec.txt","part":"","number":"1.2","is_above":false,"occurrence":1},"wording":"Price Lot 2."}},{"removed":{"place":{"document":"spec.txt","part":"Lot 1","number":"","is_above":false,"occurrence":1},"wording":"Hall"}},{"removed":{"place":{"document":"spec.txt","part":"Lot 1","number":"1","is_above":false,"occurrence":1},"wording":"Lay tiles."}}]}]}