{
  "routes": [
    {"prefix": "192.0.2.0/24", "asn": 64500},
    {"prefix": "192.0.2.0/24", "asn": 64501},
    {"prefix": "2001:db8:7::/48", "asn": 64510}
  ]
}
