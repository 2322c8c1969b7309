.settings {
  display: grid;
  grid-template-columns: repeat(auto-fit, minmax(14rem, 1fr));
  gap: 1.25rem 1.5rem;
}

small { display: block; margin-top: 0.3rem }
