{
  "roas": [
    {"prefix": "192.0.2.0/24", "asn": "AS64500", "maxLength": 24},
    {"prefix": "192.0.2.0/24", "asn": "AS64501", "maxLength": 24},
    {"prefix": "2001:db8::/32", "asn": "AS64500", "maxLength": 48}
  ]
}
