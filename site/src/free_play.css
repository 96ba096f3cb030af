/* The longest loop takes two lines. There's always room for them, so a swap doesn't move the chart. */
textarea {
  field-sizing: content;
  box-sizing: content-box;
  width: auto;
  min-height: 2lh;
  max-height: 6lh;
  line-height: 1.25rem;
  text-wrap: balance;
  resize: none;
}
