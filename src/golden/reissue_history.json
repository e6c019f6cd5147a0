{"notice":{"id":"T-104","amendment":1,"complete":true,"closes":"2027-03-12T12:00:00.000Z","documents":[{"name":"spec.txt","size":37,"sha256":"2a1e9725b1a2c08566b41f3ddb5a336e1187c9c0685ccf218868a3db849eee79"}]},"clauses":[{"place":{"document":"spec.txt","part":"","number":"1","is_above":false,"occurrence":1},"wording":"Lay slate tiles."},{"place":{"document":"spec.txt","part":"","number":"2","is_above":false,"occurrence":1},"wording":"Pay in 60 days."}],"revisions":[{"amendment":0,"reissue":0,"seen":"2027-01-04T09:00:00.000Z","closes":"2027-03-19T12:00:00.000Z","outline":[{"document":"spec.txt","part":"","number":"1","is_above":false,"occurrence":1},{"document":"spec.txt","part":"","number":"2","is_above":false,"occurrence":1}],"changes":[]},{"amendment":1,"reissue":0,"seen":"2027-01-05T09:00:00.000Z","closes":"2027-03-12T12:00:00.000Z","outline":[{"document":"spec.txt","part":"","number":"1","is_above":false,"occurrence":1},{"document":"spec.txt","part":"","number":"2","is_above":false,"occurrence":1}],"changes":[{"reworded":[{"place":{"document":"spec.txt","part":"","number":"1","is_above":false,"occurrence":1},"wording":"Lay clay tiles."},{"place":{"document":"spec.txt","part":"","number":"1","is_above":false,"occurrence":1},"wording":"Lay slate tiles."}]}]},{"amendment":1,"reissue":1,"seen":"2027-01-06T09:00:00.000Z","closes":"2027-03-12T12:00:00.000Z","outline":[{"document":"spec.txt","part":"","number":"1","is_above":false,"occurrence":1},{"document":"spec.txt","part":"","number":"2","is_above":false,"occurrence":1}],"changes":[{"reworded":[{"place":{"document":"spec.txt","part":"","number":"2","is_above":false,"occurrence":1},"wording":"Pay in 30 days."},{"place":{"document":"spec.txt","part":"","number":"2","is_above":false,"occurrence":1},"wording":"Pay in 60 days."}]}]}]}