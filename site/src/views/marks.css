.choices {
  --gap: 0.25rem 1rem;
  display: flex;
  overflow-y: auto;
  max-height: 7.5rem;
  margin: 0;
  padding: 3px;
  border: 0;
}

label { overflow-wrap: anywhere }
