{"notice":{"id":"T-104","amendment":1,"complete":true,"closes":"2027-03-19T12:00:00.000Z","documents":[{"name":"spec.txt","size":46,"sha256":"d5f88fd947396d6be834d773ff38e8a17612acbc4300e0e8d009e90fc21344f3"}]},"clauses":[{"place":{"document":"spec.txt","part":"","number":"1.1","is_above":false,"occurrence":1},"wording":"Lay tiles."},{"place":{"document":"spec.txt","part":"","number":"2.1","is_above":true,"occurrence":1},"wording":"Retention"},{"place":{"document":"spec.txt","part":"","number":"2.1","is_above":false,"occurrence":1},"wording":"Invoice monthly."}],"revisions":[{"amendment":0,"reissue":0,"seen":"2027-01-04T09:00:00.000Z","closes":"2027-03-19T12:00:00.000Z","outline":[{"document":"spec.txt","part":"","number":"1.1","is_above":false,"occurrence":1},{"document":"spec.txt","part":"","number":"2.1","is_above":true,"occurrence":1},{"document":"spec.txt","part":"","number":"2.1","is_above":false,"occurrence":1}],"changes":[]},{"amendment":1,"reissue":0,"seen":"2027-01-05T09:00:00.000Z","closes":"2027-03-19T12:00:00.000Z","outline":[{"document":"spec.txt","part":"","number":"1.1","is_above":false,"occurrence":1},{"document":"spec.txt","part":"","number":"2.1","is_above":true,"occurrence":1},{"document":"spec.txt","part":"","number":"2.1","is_above":false,"occurrence":1}],"changes":[{"reworded":[{"place":{"document":"spec.txt","part":"","number":"2.1","is_above":true,"occurrence":1},"wording":"Payment"},{"place":{"document":"spec.txt","part":"","number":"2.1","is_above":true,"occurrence":1},"wording":"Retention"}]}]}]}