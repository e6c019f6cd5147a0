{"notice":{"id":"T-104","amendment":0,"complete":true,"closes":"2027-03-19T12:00:00.000Z","documents":[{"name":"roof.pdf","size":6,"sha256":"21af8e71c8703196df7fe1ff901869a88fe64c07bbaa83d838efb45a52b4f303"},{"name":"spec.txt","size":62,"sha256":"f8ae3b961a45dedb2ac1d2b71de4a199235fc202d53deec10f4097b998a22492"}]},"clauses":[{"place":{"document":"roof.pdf","number":"","occurrence":1},"wording":"(not plain text; SHA-256 21af8e71c8703196df7fe1ff901869a88fe64c07bbaa83d838efb45a52b4f303)"},{"place":{"document":"spec.txt","number":"8.1","occurrence":1},"wording":"The Contractor shall reply within"},{"place":{"document":"spec.txt","number":"10","occurrence":1},"wording":"Working Days."},{"place":{"document":"spec.txt","number":"9","occurrence":1},"wording":"Roof"}],"revisions":[{"amendment":0,"reissue":0,"seen":"2027-01-07T13:19:06.278808Z","closes":"2027-03-19T12:00:00.000Z","outline":[{"document":"roof.pdf","number":"","occurrence":1},{"document":"spec.txt","number":"8.1","occurrence":1},{"document":"spec.txt","number":"10","occurrence":1},{"document":"spec.txt","number":"9","occurrence":1}],"changes":[]}]}
