{"notice":{"id":"T-104","amendment":0,"complete":true,"closes":"2027-03-19T12:00:00.000Z","documents":[{"name":"spec.txt","size":246,"sha256":"1fb10e4750d537fd3ad2a27f44af14398c37bb907b5de16bc81769d04a1c3427"}]},"clauses":[{"place":{"document":"spec.txt","number":"","occurrence":1},"wording":"Contents"},{"place":{"document":"spec.txt","number":"1","occurrence":1},"wording":"Scope ...... 1"},{"place":{"document":"spec.txt","number":"2","occurrence":1},"wording":"Roof ...... 1"},{"place":{"document":"spec.txt","number":"1","occurrence":2},"wording":"Scope"},{"place":{"document":"spec.txt","number":"1.1","occurrence":1},"wording":"Replace the roof. Coverings"},{"place":{"document":"spec.txt","number":"2","occurrence":2},"wording":"Roof"},{"place":{"document":"spec.txt","number":"2.1","occurrence":1},"wording":"Lay clay tiles. Rev A Page 1 SECTION 3 - PAYMENT"},{"place":{"document":"spec.txt","number":"3.1","occurrence":1},"wording":"Pay monthly. SCHEDULE A - RATES"},{"place":{"document":"spec.txt","number":"2.1","occurrence":2},"wording":"Labour is paid at cost."},{"place":{"document":"spec.txt","number":"4.1","occurrence":1},"wording":"Plant is hired. Rev A Page 2"}],"revisions":[{"amendment":0,"reissue":0,"seen":"2027-01-07T17:45:50.540130Z","closes":"2027-03-19T12:00:00.000Z","outline":[{"document":"spec.txt","number":"","occurrence":1},{"document":"spec.txt","number":"1","occurrence":1},{"document":"spec.txt","number":"2","occurrence":1},{"document":"spec.txt","number":"1","occurrence":2},{"document":"spec.txt","number":"1.1","occurrence":1},{"document":"spec.txt","number":"2","occurrence":2},{"document":"spec.txt","number":"2.1","occurrence":1},{"document":"spec.txt","number":"3.1","occurrence":1},{"document":"spec.txt","number":"2.1","occurrence":2},{"document":"spec.txt","number":"4.1","occurrence":1}],"changes":[]}]}