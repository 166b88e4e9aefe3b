// Routes rain through soil, streams and leaky timber dams to a village.
