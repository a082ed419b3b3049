{"id":"5","applicant":"bob","vehicle":"scooter","documents":{"license":"l-2","selfie":"s-2","registration":"r-2","insurance":"i-5"}}
