small { display: block; font-weight: 400; }
