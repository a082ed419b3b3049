{"id":"1","applicant":"ann","vehicle":"bicycle","documents":{"passport":"p-1","selfie":"s-1"}}
{"id":"2","applicant":"bob","vehicle":"scooter","documents":{"license":"l-2","selfie":"s-2","registration":"r-2","insurance":"bad-2"}}
{"id":"3","applicant":"cy","vehicle":"scooter","documents":{"license":"l-3","selfie":"s-3"}}
{"id":"4","applicant":"di","vehicle":"bicycle","documents":{"passport":"slow-4","license":"l-4","selfie":"s-4"}}
