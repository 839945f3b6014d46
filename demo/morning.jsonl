{"op":"schedule","station":"東京","train":203,"scheduled":"2027-01-07T08:00","platform":"14","direction":"down","destination":"新大阪"}
{"op":"schedule","station":"東京","train":15,"scheduled":"2027-01-07T08:12","platform":"17","direction":"down","destination":"博多"}
{"op":"schedule","station":"東京","train":633,"scheduled":"2027-01-07T08:21","platform":"14","direction":"down","destination":"新大阪"}
{"op":"schedule","station":"東京","train":709,"scheduled":"2027-01-07T08:27","platform":"16","direction":"down","destination":"名古屋"}
{"op":"schedule","station":"東京","train":17,"scheduled":"2027-01-07T08:30","platform":"17","direction":"down","destination":"博多"}
{"op":"delay","station":"東京","train":203,"scheduled":"2027-01-07T08:00","minutes":12}
