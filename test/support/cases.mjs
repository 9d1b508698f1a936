// Makes a script's `test`, which calls `begin` before each case. One that fails doesn't stop the rest.
export function testsThatBeginWith(begin) {
  return async function test(title, steps) {
    await begin();
    try {
      await steps();
      console.log(`ok: ${title}`);
    } catch (error) {
      console.error(`failed: ${title}: ${error.message}`);
      process.exitCode = 1;
    }
  };
}
