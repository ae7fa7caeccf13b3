/* A sheet may have thousands of rows, so the box doesn't grow with it. */
textarea {
  field-sizing: fixed; width: 100%; max-width: none; height: 7.5rem; white-space: pre;
  font-size: 0.85rem; tab-size: 14;
}
