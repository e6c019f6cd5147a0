{
  "portals": [
    {
      "name": "county",
      "url": "http://127.0.0.1:8090",
      "user": "builder",
      "password": "demo",
      "tenders": { "school": "T-104" }
    }
  ]
}
