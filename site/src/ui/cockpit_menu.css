.files { --gap: 0.4rem }
