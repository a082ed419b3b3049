{
  "answer_within_seconds": 5,
  "checks": {
    "passport": {
      "url": "http://127.0.0.1:8741/passport",
      "reads": ["passport", "selfie"],
      "price_cents": 40,
      "timeout_seconds": 2,
      "valid_days": 365,
      "fix": "Send a clear photo of a current passport, and a selfie that matches it."
    },
    "license": {
      "url": "http://127.0.0.1:8741/license",
      "reads": ["license", "selfie"],
      "price_cents": 90,
      "timeout_seconds": 2,
      "valid_days": 180,
      "fix": "Send a clear photo of a current driver's license, and a selfie that matches it."
    },
    "registration": {
      "url": "http://127.0.0.1:8741/registration",
      "reads": ["registration"],
      "price_cents": 25,
      "timeout_seconds": 2,
      "valid_days": 90,
      "fix": "Send the scooter's current registration."
    },
    "insurance": {
      "url": "http://127.0.0.1:8741/insurance",
      "reads": ["insurance", "registration"],
      "price_cents": 120,
      "timeout_seconds": 2,
      "valid_days": 30,
      "fix": "Send an insurance certificate that covers deliveries on this scooter."
    }
  },
  "requirements": [
    {"name": "identity", "any_of": [{"checks": ["passport"]}, {"checks": ["license"]}]},
    {
      "name": "vehicle",
      "any_of": [
        {"vehicles": ["bicycle"]},
        {"vehicles": ["scooter"], "checks": ["license", "registration", "insurance"]}
      ]
    }
  ]
}
