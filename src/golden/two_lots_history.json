{"notice":{"id":"T-104","amendment":1,"complete":true,"closes":"2027-03-19T12:00:00.000Z","documents":[{"name":"spec.txt","size":125,"sha256":"aab957ac6ffa7b22d0c54b3994b4349219c395ec75c4798086886187b3c8d414"}]},"clauses":[{"place":{"document":"spec.txt","part":"","number":"1","is_above":false,"occurrence":1},"wording":"Fence the site."},{"place":{"document":"spec.txt","part":"Lot 1","number":"","is_above":false,"occurrence":1},"wording":"Hall"},{"place":{"document":"spec.txt","part":"Lot 1","number":"1","is_above":false,"occurrence":1},"wording":"Strip the porch."},{"place":{"document":"spec.txt","part":"Lot 1","number":"2","is_above":false,"occurrence":1},"wording":"Lay slate tiles."},{"place":{"document":"spec.txt","part":"Lot 2","number":"","is_above":false,"occurrence":1},"wording":"Gym"},{"place":{"document":"spec.txt","part":"Lot 2","number":"1","is_above":false,"occurrence":1},"wording":"Clear the floor."},{"place":{"document":"spec.txt","part":"Lot 2","number":"2","is_above":false,"occurrence":1},"wording":"Paint the walls green."}],"revisions":[{"amendment":0,"reissue":0,"seen":"2027-01-04T09:00:00.000Z","closes":"2027-03-19T12:00:00.000Z","outline":[{"document":"spec.txt","part":"","number":"1","is_above":false,"occurrence":1},{"document":"spec.txt","part":"Lot 1","number":"","is_above":false,"occurrence":1},{"document":"spec.txt","part":"Lot 1","number":"1","is_above":false,"occurrence":1},{"document":"spec.txt","part":"Lot 1","number":"2","is_above":false,"occurrence":1},{"document":"spec.txt","part":"Lot 2","number":"","is_above":false,"occurrence":1},{"document":"spec.txt","part":"Lot 2","number":"1","is_above":false,"occurrence":1},{"document":"spec.txt","part":"Lot 2","number":"2","is_above":false,"occurrence":1}],"changes":[]},{"amendment":1,"reissue":0,"seen":"2027-01-05T09:00:00.000Z","closes":"2027-03-19T12:00:00.000Z","outline":[{"document":"spec.txt","part":"","number":"1","is_above":false,"occurrence":1},{"document":"spec.txt","part":"Lot 1","number":"","is_above":false,"occurrence":1},{"document":"spec.txt","part":"Lot 1","number":"1","is_above":false,"occurrence":1},{"document":"spec.txt","part":"Lot 1","number":"2","is_above":false,"occurrence":1},{"document":"spec.txt","part":"Lot 2","number":"","is_above":false,"occurrence":1},{"document":"spec.txt","part":"Lot 2","number":"1","is_above":false,"occurrence":1},{"document":"spec.txt","part":"Lot 2","number":"2","is_above":false,"occurrence":1}],"changes":[{"reworded":[{"place":{"document":"spec.txt","part":"Lot 1","number":"1","is_above":false,"occurrence":1},"wording":"Strip the roof."},{"place":{"document":"spec.txt","part":"Lot 1","number":"1","is_above":false,"occurrence":1},"wording":"Strip the porch."}]},{"reworded":[{"place":{"document":"spec.txt","part":"Lot 1","number":"2","is_above":false,"occurrence":1},"wording":"Lay clay tiles."},{"place":{"document":"spec.txt","part":"Lot 1","number":"2","is_above":false,"occurrence":1},"wording":"Lay slate tiles."}]},{"reworded":[{"place":{"document":"spec.txt","part":"Lot 2","number":"2","is_above":false,"occurrence":1},"wording":"Paint the walls white."},{"place":{"document":"spec.txt","part":"Lot 2","number":"2","is_above":false,"occurrence":1},"wording":"Paint the walls green."}]}]}]}