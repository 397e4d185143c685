{
  "filters": [
    {"id": "NOC-41", "prefix": "192.0.2.0/24", "asn": 64501, "expires": "2099-01-01T00:00:00Z"}
  ],
  "assertions": [
    {"id": "NOC-42", "prefix": "2001:db8:7::/48", "asn": 64510, "maxLength": 48,
     "expires": "2099-01-01T00:00:00Z", "comment": "until the customer's ROA is published"}
  ]
}
